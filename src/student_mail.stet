// The mail that tells a student that their round has closed, or that the office has left them
// without a roommate. Who they were paired with stays on the site.
import error
import json { Json }
import smtp
import server/backend { Tx }
import server/jobs
import server/mail
import ./mail_settings { Mailer }
import ./state { database, Reason }

type Topic = result | notice(Reason)

table Topic.subject(self) -> Str {
  :result              => "Your roommate result is ready"
  :notice(:pair_ended) => "Your roommate pairing has ended"
  :notice(:taken_out)  => "You've been taken out of your roommate round"
}

table Topic.text(self) -> Str {
  :result              => "The housing office has closed your round. Sign in to see your result:"
  :notice(:pair_ended) => "The housing office has ended your pairing, and you may join another round. Sign in to see more:"
  :notice(:taken_out)  => "The housing office has taken you out of your round, and your ranking was deleted. You won't be paired unless you join again. Sign in to see more:"
}

// ## Queuing
// Results have a queue to themselves, so that a whole class's don't hold up a notice. Waiting mail
// is saved under its queue's name, so a new name would strand it at an upgrade.

// Each job holds an email address. Despite its saved name, this queue has never held a notice.
data ResultMails {}

ResultMails is jobs.Queue { name = "result_notices" }

data NoticeMail { address: Text, reason: Reason }

NoticeMail is Json { is_saved = true }

data NoticeMails {}

NoticeMails is jobs.Queue {
  name = "office_notices"
  Value = NoticeMail
}

// The jobs are saved with the result, so neither can be lost without the other.
pub fn queue_results(edit tx: Tx, addresses: [Text]) {
  for address in addresses { ResultMails {}.add(edit tx, "office", address) }
}

pub fn queue_notice(edit tx: Tx, address: Text, reason: Reason) {
  NoticeMails {}.add(edit tx, "office", NoticeMail { address, reason })
}

// ## Sending

pub fn add_senders(edit router: backend.Router) {
  router.background(() => send_queue(ResultMails {}, address => (address, :result)))
  router.background(() => send_queue(NoticeMails {}, it => (it.address, :notice(it.reason))))
}

// Four days from the first failure outlast a long weekend.
const retries = jobs.Options { waits: jobs.doubling(30s, 10m), give_up: :after(96h) }

// Runs until the server stops. account_mail.stet logs what's wrong with the settings.
fn send_queue<Q: jobs.Queue>(queue: Q, address_and_topic: pure fn(Q.Value) -> (Text, Topic)) {
  mailer = mail_settings.mailer() catch _ { return }
  queue.run_calls(database, :one_peer, options: retries, job => {
    (to, topic) = address_and_topic(job.value)
    send(mailer, to, topic, job.idempotency_key)
  })
}

fn send(mailer: Mailer, to: Str, topic: Topic, key: Str) {
  address = smtp.Address.parse_international(to) else fail jobs.give_up(error.other("bad address"))
  var message = mailer.message(address, topic.subject(), "{topic.text()}\n\n{mailer.site_url}\n")

  // It's the same at every try, so that a mailbox can hide a second copy.
  domain = mailer.sender.as_str().cut('@').1 else panic("an address has a domain")
  message.message_id = "{key}@{domain}"
  sent = mail.send(mailer.relay, message, mail.Options {})

  // The library goes by a refusal's wording, to give up or to pause the whole queue. A pause is
  // right only if the relay hadn't heard of this mail yet, as when it refuses our password. Any
  // other failure becomes a plain one, which delays just this mail.
  is_about_relay =
    sent is :retry(receipt) and receipt.stage is :connect | :greeting | :hello | :tls | :sign_in
  jobs.require_sent(mail.verdict(sent)) catch failure {
    fail if is_about_relay { failure } else { error.other("{failure}") }
  }
}
