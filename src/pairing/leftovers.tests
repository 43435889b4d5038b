// A slow, plain model of the second step, from the words of NOTES.md.
import random
import /share/habits { Level }
import /share/ticks { Answers, Ticks }
import ./greedy
import ./preferences { preferences_of, random_lists }

// `unticked` has each answer that a backup leaves out, with its place in `answers`.
pub data Person {
  ranking: List<Size>,
  answers: List<Level>,
  has_backup: Bool,
  unticked: List<(Int, Level)>,
  excluded: List<Size>,
  former_roommates: List<Size> = [],
}

pub fn covers_by_hand(people: [Person], student: Size, other: Size) -> Bool {
  Person { ranking, has_backup, unticked, excluded, former_roommates, .. } = people[student]
  has_backup
    and other != student
    and not ranking.has(other)
    and not excluded.has(other)
    and not former_roommates.has(other)
    and unticked.all(((habit, level)) => people[other].answers[habit] != level)
}

// Takes the best pair that's left, again and again.
pub fn second_step_by_hand(people: [Person], first: [Size]) -> List<Size> {
  var partners: List<Size> = first
  loop {
    var free = List<(Int, Int, Int, Int)>()
    for b in 0..people.size {
      for a in 0..b {
        (there, back) = (people[a].ranking.find(b), people[b].ranking.find(a))
        if partners[a] != a or partners[b] != b { continue }
        if there is none and not covers_by_hand(people, a, b) { continue }
        if back is none and not covers_by_hand(people, b, a) { continue }
        differences = List.filled_by(6, at => Int(people[a].answers[at] != people[b].answers[at]))
        free.push((there else back else people.size, differences.sum(), a, b))
      }
    }

    (_, _, one, other) = free.min() else return partners
    (partners[one], partners[other]) = (other, one)
  }
}

// Few habits vary, so that ties are common.
fn random_people(seed: Int, lists: [List<Size>]) -> List<Person> {
  var rng = random.new(u64.wrap(seed))
  var people = lists.map(ranking => Person {
    ranking,
    answers: List.filled_by(6, _ => if rng.below(3) == 0 {
      Level.all[rng.below(3)]
    } else {
      :middle
    }),
    has_backup: rng.below(4) > 0,
    unticked: List.filled_by(rng.below(3), _ => (rng.below(6), Level.all[rng.below(3)])),
    excluded: List.filled_by(2, _ => Size(rng.below(lists.size))).filter(it => not ranking.has(it)),
  })

  for one in 0..people.size {
    other = Size(rng.below(people.size))
    if other == one { continue }
    people[one].former_roommates.push(other)
    people[other].former_roommates.push(one)
  }

  people
}

fn Person.applicant(self, number: Int) -> Applicant {
  ticked = List.filled_by(6, at => Answers {
    low: not @unticked.has((at, :low)),
    middle: not @unticked.has((at, :middle)),
    high: not @unticked.has((at, :high)),
  })

  [sleep, tidiness, noise, guests, warmth, smoking] = @answers else panic("there are six habits")
  Applicant {
    id: "s{number}",
    habits: Habits { sleep, tidiness, noise, guests, warmth, smoking },
    backup: Backup {
      is_on: @has_backup,
      ticks: Ticks {
        sleep: ticked[0],
        tidiness: ticked[1],
        noise: ticked[2],
        guests: ticked[3],
        warmth: ticked[4],
        smoking: ticked[5],
      },
      excluded: Set.of(@excluded.map(other => "s{other}")),
    },
    former_roommates: Set.of(@former_roommates.map(other => "s{other}")),
  }
}

test "it takes pairs in the order that the model does" (seed: Int) {
  for (size, percent) in [(0, 0), (1, 0), (5, 0), (7, 30), (12, 15), (20, 5)] {
    wishes = preferences_of(random_lists(seed, size, percent))
    (people, first) = (random_people(seed, wishes.lists), greedy.pairing(wishes))
    applicants = List.filled_by(size, at => people[at].applicant(at))
    expect pairing(wishes, applicants, first) == second_step_by_hand(people, first)
  }
}

test "two who cover each other are paired, even with no habit in common" {
  applicants = [Level.low, :high].map(level => {
    answers = List.filled(6, level)
    Person { ranking: [], answers, has_backup: true, unticked: [], excluded: [] }.applicant(
      Int(level)
    )
  })

  expect pairing(preferences_of([[], []]), applicants, [0, 1]) == [1, 0]
}
