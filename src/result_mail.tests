import server/scenarios { Checkpoint, checkpoint, wait }
import ./account { joined }
import ./closing { close_round, stable_trio }
import ./main { play }

// Waits for the queued mail, and counts those to each student that contain `words`.
pub fn mail_counts(since: Checkpoint, names: [Str], words: Str = "") -> List<Int> {
  wait(1m)
  names.map(
    name => since.outgoing_calls("MAIL {name}@example.com").count(sent => sent.body.contains(words))
  )
}

test "everyone in the round is mailed once as it closes, paired or not" with scenarios {
  play(() => {
    (class, _) = (stable_trio(), joined("di"))
    since = checkpoint()
    close_round(class.officer)
    wait(1m)
    counts =
      ["ann", "bo", "cy", "di"].map(name => since.outgoing_calls("MAIL {name}@example.com").size)
    expect counts == [1, 1, 1, 0]
    expect since.outgoing_calls("MAIL bo@example.com")[0].body.contains("https://app.example")

    // It doesn't give the result, so it's the same for all of them.
    bodies =
      ["ann", "bo", "cy"].map(name => copy since.outgoing_calls("MAIL {name}@example.com")[0].body)
    expect bodies.all(body => body == bodies[0])
  })
}
