// The mail that tells a student that their round has closed. The result itself stays on the site.
import error
import smtp
import server/backend { Tx }
import server/jobs
import server/mail
import ./mail_settings { Mailer }
import ./state { database }

// Each job holds an email address.
data Notices {}

Notices is jobs.Queue { name = "result_notices" }

// The jobs are saved with the result, so neither can be lost without the other.
pub fn queue(edit tx: Tx, addresses: [Text]) {
  for address in addresses { Notices {}.add(edit tx, "office", address) }
}

// Runs until the server stops. account_mail.stet logs what's wrong with the settings.
pub fn send_queued() {
  mailer = mail_settings.mailer() catch _ { return }
  site_url = mail_settings.site_url() catch _ { return }
  Notices {}.run_calls(database, :one_peer, job => send(mailer, site_url, job))
}

fn send(mailer: Mailer, site_url: Href, job: jobs.Job<Text>) {
  address =
    smtp.Address.parse_international(job.value) else fail jobs.give_up(error.other("bad address"))
  message = smtp.Mail {
    sender: smtp.Mailbox { name: "", address: mailer.sender },
    to: [smtp.Mailbox { name: "", address }],
    subject: "Your roommate result is ready",
    text: "The housing office has closed your round. Sign in to see your result:\n\n{site_url}\n",
  }

  jobs.require_sent(mail.try_send_smtp(mailer.relay, job.idempotency_key, message))
}
