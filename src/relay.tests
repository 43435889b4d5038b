// A mail relay that refuses mail in any words, which the scenes' usual one can't.
import net
import streams
import tasks
import server/scenarios { start }

// The points in a conversation at which a relay can refuse a mail.
pub type Step = greeting | sender | recipient | data | message

// An empty reply stands for hanging up.
pub data Refusal { step: Step, reply: Text }

pub shared port Relay = Desk {
  refuse_after,
  refuse_addresses,
  take_everything,
  refusal_at,
  note_try,
  note_refusal,
  deliver,
  count,
  tries,
  refusal_count,
}

pub type Desk {
  refusal: Refusal? = none,
  room: Int? = none,
  bad_prefix: Text? = none,
  tried: List<(Text, Moment)> = [],
  delivered: List<(Text, Text)> = [],
  refusals: Int = 0,
}

pub fn new_desk() -> Desk { Desk {} }

// Takes this many more mails, and then refuses everyone's.
fn Desk.refuse_after(edit self, room: Int, refusal: Refusal) {
  @room = room
  @refusal = refusal
}

// Refuses the mail to every address that starts this way.
fn Desk.refuse_addresses(edit self, prefix: Text, refusal: Refusal) {
  @bad_prefix = prefix
  @refusal = refusal
}

fn Desk.take_everything(edit self) { @refusal = none }

fn Desk.refusal_at(edit self, step: Step, to: Text) -> Text? {
  refusal = try copy @refusal
  if refusal.step != step { return none }
  if @bad_prefix is some(prefix) and to.starts_with(prefix) { return refusal.reply }
  room = try @room
  if room == 0 { return refusal.reply }
  @room = room - 1
  none
}

fn Desk.note_try(edit self, to: Text, at: Moment) { @tried.push((to, at)) }
fn Desk.note_refusal(edit self) { @refusals += 1 }
fn Desk.deliver(edit self, to: Text, message: Text) { @delivered.push((to, message)) }

fn Desk.refusal_count(self) -> Int { @refusals }

// How many mails with these words it has taken for someone.
fn Desk.count(self, name: Text, words: Text) -> Int {
  @delivered.count(((to, message)) => to == "{name}@example.com" and message.contains(words))
}

// When it was offered a mail for someone.
fn Desk.tries(self, name: Text) -> List<Moment> {
  @tried.filter(((to, _)) => to == "{name}@example.com").map(((_, at)) => at)
}

// Restarts the server, which then sends its mail here.
pub fn switch_to() { start(["SMTP=127.0.0.1:2525"]) }

pub fn serve() {
  listener = net.listen("127.0.0.1", 2525) catch e { panic("can't listen: {e}") }
  tasks.workers(
    () => listener.next_client(),
    client => {
      converse(client) catch _ { return }
    },
  )
}

fn converse(client: net.Conn) {
  var lines = streams.LineReader.new(10_000), to = Text()
  if not answer(client, :greeting, to, "220 Hello") { return }
  while client.next_line(edit lines) {
    command = lines.line().utf8_lossy()
    if command.starts_with("MAIL FROM:") {
      if not answer(client, :sender, to, "250 OK") { return }
    } else if command.strip_prefix("RCPT TO:<") is some(rest) {
      to = rest.cut('>').0
      Relay.note_try(to, Clock.now())
      if not answer(client, :recipient, to, "250 OK") { return }
    } else if command == "DATA" {
      if not answer(client, :data, to, "354 Go on") { return }
      var message = Text()
      while client.next_line(edit lines) and lines.line() != "." {
        message.add("{lines.line().utf8_lossy()}\n")
      }

      if lines.line() != "." or not answer(client, :message, to, "250 OK") { return }
      Relay.deliver(to, message)
    } else {
      client.add("250 OK\r\n")
    }
  }
}

// Returns false if the mail was refused.
fn answer(client: net.Conn, step: Step, to: Text, usual: Str) -> Bool {
  refusal = Relay.refusal_at(step, to)
  if refusal is not none { Relay.note_refusal() }
  if refusal != "" { client.add("{refusal else usual}\r\n") }
  refusal is none
}
