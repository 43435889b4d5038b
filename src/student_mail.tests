import server/scenarios {
  Checkpoint, TestClient, checkpoint, kill, send_sigterm, start, start_build, wait,
}
import ./entries
import ./helpers {
  Trio, close_round, end_pair, entered, id_of, joined, open_a_round, post_join, rank,
  result_at_closing, signed_in, stable_trio, trio, turn_on,
}
import ./main { play, usual_settings }
import ./relay { Refusal, Relay }
import ./roster
import ./rounds

test "everyone in the round is mailed once as it closes, paired or not" with scenarios {
  play(() => {
    (class, _) = (stable_trio(), joined("di"))
    since = checkpoint()
    close_round(class.officer)
    wait(1m)
    counts =
      ["ann", "bo", "cy", "di"].map(name => since.outgoing_calls("MAIL {name}@example.com").size)
    expect counts == [1, 1, 1, 0]
    expect since.outgoing_calls("MAIL bo@example.com")[0].body.contains("https://app.example")

    // It doesn't give the result, so it's the same for all of them.
    bodies =
      ["ann", "bo", "cy"].map(name => copy since.outgoing_calls("MAIL {name}@example.com")[0].body)
    expect bodies.all(body => body == bodies[0])
    ids = since.outgoing_calls("MAIL").map(sent => Text(sent.header("message-id")))
    expect Set.of(ids).size == 3 and ids.all(id => id.ends_with("@example.com>"))
  })
}

// Bo is taken out. Backups pair Ann and Cy, and their pair is ended.
fn cause_every_kind_of_mail(class: Trio) {
  Trio { officer, ann, cy, .. } = class
  officer.send(Server.roster.take_out(1, id_of(officer, "bo")))
  turn_on([ann, cy])
  expect result_at_closing(officer) == ["ann + cy"]
  end_pair(officer, "ann")
}

// Each mail that a student has had, as its subject and then its body.
fn mail_to(name: Str, since: Checkpoint) -> List<Text> {
  sent = since.outgoing_calls("MAIL {name}@example.com")
  sent.map(it => Text("{it.header("subject")}\n{it.body}")).sorted()
}

// Since then, the relay has taken the five mails of `cause_every_kind_of_mail`, and no others.
fn check_every_kind_came(since: Checkpoint) {
  link = "\n\nhttps://app.example\n"
  for name in ["ann", "cy"] {
    expect mail_to(name, since) == [
      "Your roommate pairing has ended\nThe housing office has ended your pairing, and you may join another round. Sign in to see more:{link}",
      "Your roommate result is ready\nThe housing office has closed your round. Sign in to see your result:{link}",
    ]
  }

  expect mail_to("bo", since) == [
    "You've been taken out of your roommate round\nThe housing office has taken you out of your round, and your ranking was deleted. You won't be paired unless you join again. Sign in to see more:{link}",
  ]
  expect since.outgoing_calls("MAIL").size == 5
}

test "with no sender's address nobody can sign up, and the office's mail waits for one"
    with scenarios {
  play(() => {
    class = trio(cy: :middle)
    start(["MAIL_FROM="])
    since = checkpoint()
    expect post_join("di", "di", none).contains("This site can't send email yet.")
    cause_every_kind_of_mail(class)
    wait(1h)
    expect since.outgoing_calls("MAIL").is_empty()

    start(["MAIL_FROM=app@example.com"])
    wait(1m)
    check_every_kind_came(since)
  })
}

// ## A relay that refuses mail

// Like `play`, with a relay that the scene can switch to. The test has to provide `Relay`.
fn play_with_relay(scene: fn()) {
  scenarios.run(main.main, settings: usual_settings(), beside: relay.serve, scene)
}

const result_words = "result is ready"
const ended_words = "pairing has ended"
const taken_out_words = "been taken out"

// The relay has been offered a mail for them in every hour since `from`.
fn is_tried_hourly(name: Str, from: Moment) -> Bool {
  times = [from] + Relay.tries(name).filter(at => at >= from) + [Clock.now()]
  times.size > 2 and every at in 1..times.size { times[at] - times[at - 1] <= 1h }
}

test "everyone gets their mail once the relay's hourly limit has lifted"
    with scenarios, Relay = relay.new_desk() {
  set_time_limit(2m)
  play_with_relay(() => {
    officer = signed_in("admin")
    (round, names) = (open_a_round(officer), List.filled_by(41, at => Text("s{at}")))
    students = names.map(name => entered(name, round))
    rank(students[0], ["s1"])
    rank(students[1], ["s0"])
    relay.switch_to()
    Relay.refuse_after(10, Refusal {
      step: :recipient,
      reply: "550 Domain example.edu has exceeded the max emails per hour (10/10) allowed.",
    })

    close_round(officer)
    end_pair(officer, "s0")
    wait(1m)
    expect names.sum(name => Relay.count(name, "")) == 10
    kill()
    start([])
    wait(2h)
    Relay.take_everything()
    wait(1h)
    for at, name in names {
      expect Relay.count(name, result_words) == 1 and Relay.count(name, ended_words) == Int(at < 2)
    }
  })
}

test "mail to an address that's always refused is still tried days later, and holds up no other"
    with scenarios, Relay = relay.new_desk() {
  set_time_limit(2m)
  is_taken_out = each(false, true)
  play_with_relay(() => {
    Trio { officer, .. } = trio()
    relay.switch_to()
    Relay.refuse_addresses("bo@", Refusal { step: :recipient, reply: "550 5.1.1 No such user" })
    from = Clock.now()
    if is_taken_out {
      officer.send(Server.roster.take_out(1, id_of(officer, "bo")))
    }

    close_round(officer)
    wait(1m)
    expect Relay.count("ann", result_words) == 1 and Relay.count("cy", result_words) == 1

    wait(48h, jumps: 300)
    expect is_tried_hourly("bo", from)
    Relay.take_everything()
    wait(1h)
    expect Relay.count("bo", if is_taken_out { taken_out_words } else { result_words }) == 1
  })
}

// Both builds have this code. slow/upgrade.py does the same from an earlier release.
test "mail that's waiting at a deploy goes out once" with scenarios, Relay = relay.new_desk() {
  play_with_relay(() => {
    class = trio(cy: :middle)
    relay.switch_to()
    Relay.refuse_after(0, Refusal { step: :recipient, reply: "550 5.1.1 No such user" })
    cause_every_kind_of_mail(class)
    wait(1m)
    expect Relay.refusal_count() >= 5

    send_sigterm()
    since = checkpoint()
    start_build(1, ["SMTP={scenarios.mail_relay_address("smtp")}"])
    wait(1h)
    check_every_kind_came(since)
  })
}

// Any reply that refuses, with or without a status such as 5.1.1 after its code.
data Words { is_permanent: Bool, code: Digits, status: (Digit, Digits)? }

type Digit = Int where 0 <= it <= 7
type Digits = Int where 0 <= it <= 59

fn Words.reply(self) -> Text {
  class = if @is_permanent { 5 } else { 4 }
  status = @status.map(((subject, detail)) => "{class}.{subject}.{detail} ") else ""
  "{class * 100 + @code} {status}No"
}

// Drawn replies would seldom be these, which a mail library reads a meaning into.
const telling_replies: List<Text> = [
  "",
  "421 4.7.0 Try again later",
  "452 4.2.2 Mailbox full",
  "530 5.7.0 Authentication required",
  "550 5.1.1 No such user",
  "552 5.3.4 Message too big",
  "554 5.7.1 Rejected",
]

// The relay refuses all the mail for three periods, each of which ends in a crash, and then takes
// it.
fn check_every_kind_outlasts(refusal: Refusal, period_hours: Int) {
  play_with_relay(() => {
    class = trio()
    relay.switch_to()
    Relay.refuse_after(0, refusal)
    from = Clock.now()
    cause_every_kind_of_mail(class)
    for _ in 0..3 {
      wait(1h * period_hours, jumps: 6 * period_hours)
      kill()
      start([])
    }

    // Any earlier, the relay isn't told whom the mail is for.
    if refusal.step is :recipient | :data | :message {
      for name in ["ann", "bo", "cy"] { expect is_tried_hourly(name, from) }
    }

    Relay.take_everything()
    wait(1h, jumps: 6)
    for words in [result_words, ended_words, taken_out_words] {
      expect ["ann", "bo", "cy"].map(name => Relay.count(name, words))
        == if words == taken_out_words { [0, 1, 0] } else { [1, 0, 1] }
    }
  })
}

test "every kind of mail outlasts any refusal" (step: relay.Step, words: Words)
    with scenarios, Relay = relay.new_desk() {
  set_time_limit(5m)
  check_every_kind_outlasts(Refusal { step, reply: words.reply() }, 1)
}

test "every kind of mail outlasts three days of refusals" with scenarios, Relay = relay.new_desk() {
  set_time_limit(5m)
  check_every_kind_outlasts(
    Refusal { step: each(relay.Step.all), reply: each(telling_replies) },
    24,
  )
}

const backlog = 100

fn queue_notices_for_bo(officer: TestClient, bo: TestClient) {
  (bo_id, code) = (id_of(officer, "bo"), officer.send(Server.rounds.one(1)).join_code)
  for _ in 0..backlog {
    officer.send(Server.roster.take_out(1, bo_id))
    bo.send(Server.entries.join(1, code))
  }
}

test "however they're refused, many mails are each tried hourly, and hold up no other"
    with scenarios, Relay = relay.new_desk() {
  set_time_limit(5m)
  refusal = Refusal {
    step: each(relay.Step.recipient, relay.Step.data, relay.Step.message),
    reply: each(telling_replies),
  }

  play_with_relay(() => {
    Trio { officer, bo, .. } = trio()
    relay.switch_to()
    Relay.refuse_addresses("bo@", refusal)
    queue_notices_for_bo(officer, bo)
    for name in ["ann", "cy"] {
      officer.send(Server.roster.take_out(1, id_of(officer, name)))
      wait(1m)
      expect Relay.count(name, taken_out_words) == 1
      earlier = Relay.tries("bo").size
      wait(1h)
      expect Relay.tries("bo").size >= earlier + backlog
    }
  })
}

test "a refused mail is tried for four days, and then given up"
    with scenarios, Relay = relay.new_desk() {
  set_time_limit(2m)
  play_with_relay(() => {
    Trio { officer, .. } = trio()
    relay.switch_to()
    Relay.refuse_addresses("bo@", Refusal { step: :recipient, reply: "550 5.1.1 No such user" })
    (from, since) = (Clock.now(), checkpoint())
    close_round(officer)
    wait(100h, jumps: 600)
    last_try = Relay.tries("bo").last() else panic("it was tried")
    expect 95h < last_try - from < 97h and since.was_logged("gave up")
  })
}

test "a relay that turns the server away isn't asked once for every mail"
    with scenarios, Relay = relay.new_desk() {
  play_with_relay(() => {
    Trio { officer, bo, .. } = trio()
    relay.switch_to()
    Relay.refuse_after(0, Refusal { step: :greeting, reply: "554 Go away" })
    queue_notices_for_bo(officer, bo)
    wait(5m)
    expect 0 < Relay.refusal_count() < backlog
    Relay.take_everything()
    wait(1h)
    expect Relay.count("bo", taken_out_words) == backlog
  })
}

test "the queues keep the names that earlier releases saved their mail under" {
  expect ResultMails.name == "result_notices" and NoticeMails.name == "office_notices"
}
