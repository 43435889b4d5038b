// The mail that tells a student that their round has closed, or that the office has left them
// without a roommate. Who they were paired with stays on the site.
import error
import json { Json }
import smtp
import server/backend { Tx }
import server/jobs
import server/mail
import ./mail_settings { Mailer }
import ./state { database, Reason }

// Each job holds an email address.
data ClosingMails {}

ClosingMails is jobs.Queue { name = "result_notices" }

data NoticeMail { address: Text, reason: Reason }

NoticeMail is Json { is_saved = true }

data NoticeMails {}

NoticeMails is jobs.Queue {
  name = "office_notices"
  Value = NoticeMail
}

// The jobs are saved with the result, so neither can be lost without the other.
pub fn queue(edit tx: Tx, addresses: [Text]) {
  for address in addresses { ClosingMails {}.add(edit tx, "office", address) }
}

pub fn queue_notice(edit tx: Tx, address: Text, reason: Reason) {
  NoticeMails {}.add(edit tx, "office", NoticeMail { address, reason })
}

data Wording { subject: Text, text: Text }

fn wording_of(reason: Reason) -> Wording {
  match reason {
    :pair_ended => Wording {
      subject: "Your roommate pairing has ended",
      text: "The housing office has ended your pairing, and you may join another round. Sign in to see more:",
    }
    :taken_out => Wording {
      subject: "You've been taken out of your roommate round",
      text: "The housing office has taken you out of your round, and your ranking was deleted. You won't be paired unless you join again. Sign in to see more:",
    }
  }
}

// This and `send_notices` run until the server stops. account_mail.stet logs what's wrong with the
// settings.
pub fn send_queued() {
  mailer = mail_settings.mailer() catch _ { return }
  site_url = mail_settings.site_url() catch _ { return }
  wording = Wording {
    subject: "Your roommate result is ready",
    text: "The housing office has closed your round. Sign in to see your result:",
  }

  ClosingMails {}.run_calls(database, :one_peer, job => {
    send(mailer, site_url, job.value, wording, job.idempotency_key)
  })
}

pub fn send_notices() {
  mailer = mail_settings.mailer() catch _ { return }
  site_url = mail_settings.site_url() catch _ { return }
  NoticeMails {}.run_calls(database, :one_peer, job => {
    send(mailer, site_url, job.value.address, wording_of(job.value.reason), job.idempotency_key)
  })
}

fn send(mailer: Mailer, site_url: Href, to: Str, wording: Wording, key: Str) {
  address = smtp.Address.parse_international(to) else fail jobs.give_up(error.other("bad address"))
  message = smtp.Mail {
    sender: smtp.Mailbox { name: "", address: mailer.sender },
    to: [smtp.Mailbox { name: "", address }],
    subject: wording.subject,
    text: "{wording.text}\n\n{site_url}\n",
  }

  jobs.require_sent(mail.try_send_smtp(mailer.relay, key, message))
}
