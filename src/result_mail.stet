// The mail that tells a student that their round has closed, or that the office has left them
// without a roommate. Who they were paired with stays on the site.
import error
import json { Json }
import smtp
import server/backend { Tx }
import server/jobs
import server/mail
import ./mail_settings { Mailer }
import ./state { database, Reason }

// Each job holds an email address.
data ClosingMails {}

ClosingMails is jobs.Queue { name = "result_notices" }

data NoticeMail { address: Text, reason: Reason }

NoticeMail is Json { is_saved = true }

data NoticeMails {}

NoticeMails is jobs.Queue {
  name = "office_notices"
  Value = NoticeMail
}

// The jobs are saved with the result, so neither can be lost without the other.
pub fn queue(edit tx: Tx, addresses: [Text]) {
  for address in addresses { ClosingMails {}.add(edit tx, "office", address) }
}

pub fn queue_notice(edit tx: Tx, address: Text, reason: Reason) {
  NoticeMails {}.add(edit tx, "office", NoticeMail { address, reason })
}

data Wording { subject: Text, text: Text }

fn wording_of(reason: Reason) -> Wording {
  match reason {
    :pair_ended => Wording {
      subject: "Your roommate pairing has ended",
      text: "The housing office has ended your pairing, and you may join another round. Sign in to see more:",
    }
    :taken_out => Wording {
      subject: "You've been taken out of your roommate round",
      text: "The housing office has taken you out of your round, and your ranking was deleted. You won't be paired unless you join again. Sign in to see more:",
    }
  }
}

// Four days from the first failure outlast a long weekend.
const retries = jobs.Options { waits: jobs.doubling(30s, 10m), give_up: :after(96h) }

// This and `send_notices` run until the server stops. account_mail.stet logs what's wrong with the
// settings.
pub fn send_queued() {
  mailer = mail_settings.mailer() catch _ { return }
  site_url = mail_settings.site_url() catch _ { return }
  wording = Wording {
    subject: "Your roommate result is ready",
    text: "The housing office has closed your round. Sign in to see your result:",
  }

  ClosingMails {}.run_calls(database, :one_peer, options: retries, job => {
    send(mailer, site_url, job.value, wording, job.idempotency_key)
  })
}

pub fn send_notices() {
  mailer = mail_settings.mailer() catch _ { return }
  site_url = mail_settings.site_url() catch _ { return }
  NoticeMails {}.run_calls(database, :one_peer, options: retries, job => {
    send(mailer, site_url, job.value.address, wording_of(job.value.reason), job.idempotency_key)
  })
}

fn send(mailer: Mailer, site_url: Href, to: Str, wording: Wording, key: Str) {
  address = smtp.Address.parse_international(to) else fail jobs.give_up(error.other("bad address"))
  message = smtp.Mail {
    sender: smtp.Mailbox { name: "", address: mailer.sender },
    to: [smtp.Mailbox { name: "", address }],
    subject: wording.subject,
    text: "{wording.text}\n\n{site_url}\n",
    // It's the same at every try, so that a mailbox can hide a second copy.
    message_id: "{key}@{mailer.sender.as_str().cut('@').1 else panic("an address has a domain")}",
  }

  sent = mail.send(mailer.relay, message, mail.Options {})

  // The library goes by a refusal's wording, to give up or to pause the whole queue. A pause is
  // right only if the relay hadn't heard of this mail yet, as when it refuses our password. Any
  // other failure becomes a plain one, which delays just this mail.
  is_about_relay =
    sent is :retry(receipt) and receipt.stage is :connect | :greeting | :hello | :tls | :sign_in
  jobs.require_sent(mail.verdict(sent)) catch failure {
    fail if is_about_relay { failure } else { error.other("{failure}") }
  }
}
