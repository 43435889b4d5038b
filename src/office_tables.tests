// How the office's tables are laid out. These need Chromium.
import test_tabs { BrowserTab, css }
import server/scenarios { TestClient }
import ./helpers {
  close_round, end_pair, enter, id_of, joined_as, open_a_round, signed_in, turn_on,
}
import ./main { play }
import ./people

const window_widths = [390, 768, 1024, 1440, 1920]

// Fills a round with these students, given by name and mailbox. Their backups are on.
fn fill_round(officer: TestClient, class: [(Text, Text)]) {
  round = open_a_round(officer)
  for (name, mailbox) in class {
    student = joined_as(name, mailbox)
    enter(student, "new", round)
    turn_on([student])
  }
}

// How wide each word of up to 20 letters is. It's measured as a name by itself, with room to spare.
fn word_widths(officer: TestClient, class: [(Text, Text)]) -> Map<Text, F64> {
  var widths = Map<Text, F64>()
  for (name, _) in class {
    for word in name.words() {
      if word.char_count() > 20 or widths.has(word) { continue }
      officer.send(Server.people.invite(word, "ruler@example.com", :student))
      tab = officer.open_tab("/people")
      tab.resize(1920, 800)
      tab.type(css("input[type=search]"), "ruler@")
      box = tab.bounding_box(css("tbody .name"))
      expect box.height < 30.0
      widths[word] = box.width
      tab.close()
    }
  }

  officer.send(Server.people.withdraw(id_of(officer, "ruler")))
  widths
}

// A word is split only if it's wider than the box that it's in.
fn check_layout(tab: BrowserTab, widths: Map<Text, F64>) {
  for window in window_widths {
    tab.resize(window, 800)
    (names, boxes) = (tab.texts(css("tbody .name")), tab.bounding_boxes(css("tbody .name")))
    var split = List<Text>()
    for at, name in names {
      for word in name.words() {
        if widths.get(word) is some(width) and boxes[at].width < width - 0.5 {
          split.push("{word} at {window}")
        }
      }
    }

    expect split == []

    // Nor is a name cut off.
    expect not tab.overflows_horizontally(
      css("html, tbody tr > :has(.name), tbody .row, tbody .plain")
    )
    if window >= 1024 and tab.count(css("#paired tbody .name")) > 0 {
      expect not tab.overflows_horizontally(css("#paired div:has(> table)"))
      for button in tab.bounding_boxes(css("#paired tbody button", text: "End pair")) {
        expect button.x + button.width <= F64(window)
      }
    }
  }
}

// The scenes' addresses all end in @example.com, so these have "students." before the @.
const realistic_class: List<(Text, Text)> = [
  ("Alexandra Papadopoulos", "alexandra.papadopoulos.students"),
  ("María Fernanda Rodríguez García", "maria.fernanda.rodriguez.garcia.students"),
  ("Christopher Williams", "christopher.williams.students"),
  ("Li Wei", "li.wei.students"),
]

test "a closed round's table keeps names whole, and “End pair” in view" with scenarios, test_tabs {
  set_time_limit(2m)
  play(() => {
    officer = signed_in("admin")
    widths = word_widths(officer, realistic_class)
    fill_round(officer, realistic_class)
    close_round(officer)
    tab = officer.open_tab("/rounds/1")
    check_layout(tab, widths)

    officer.send(Server.people.set_disabled(id_of(officer, realistic_class[0].1), true))
    tab.reload()
    expect tab.count(css("#paired .badge", text: "Disabled")) == 2
    check_layout(tab, widths)
  })
}

// Names at each limit: the widest words that have to stay whole, longer ones, and the most words.
fn hard_names(kind: Str) -> List<Text> {
  match kind {
    "long" => ["Wolfeschlegelsteinha Featherstonehaughson", "Jo Ng"]
    "widest" => ["{"W".repeat(20)} {"M".repeat(20)}", "王".repeat(20)]
    "too long" => ["W".repeat(100), "Christopher {"m".repeat(21)} Papadopoulos"]
    else => ["Maria Li ".repeat(11).trim(), "Anne-Marie Smith-Papadopoulos"]
  }
}

test "every table in the office keeps any name whole, whatever the addresses"
    with scenarios, test_tabs {
  set_time_limit(5m)
  names = hard_names(each("long", "widest", "too long", "many"))
  class = List.filled_by(2, at => (copy names[at], Text("{"w".repeat(63)}{at}")))
  play(() => {
    officer = signed_in("admin")
    widths = word_widths(officer, class)
    fill_round(officer, class)
    tab = officer.open_tab("/rounds/1")
    check_layout(tab, widths)

    // They're paired in the first round, and unpaired in the second.
    close_round(officer)
    for (_, mailbox) in class {
      officer.send(Server.people.set_disabled(id_of(officer, mailbox), true))
    }

    for address in ["/rounds/1", "/people"] {
      tab.visit(address)
      check_layout(tab, widths)
    }

    end_pair(officer, class[0].1)
    for (_, mailbox) in class {
      officer.send(Server.people.set_disabled(id_of(officer, mailbox), false))
    }

    open_a_round(officer, "Spring", class.map(((_, mailbox)) => signed_in(mailbox)))
    close_round(officer, 2)
    tab.visit("/rounds/2")
    expect tab.count(css("#unpaired tbody .name")) == 2
    check_layout(tab, widths)
  })
}
