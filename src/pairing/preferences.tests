// A slow, plain model of stability for this folder's tests. It shares nothing with the real code.
import random

pub type ClassSize = Int where 0 <= it <= 8

pub fn preferences_of(lists: List<List<Size>>) -> Preferences {
  Preferences.of(lists) else panic("those lists aren't well formed")
}

// Each student ranks about `percent` of the others, in a random order.
pub fn random_lists(seed: Int, size: Int, percent: Int) -> List<List<Size>> {
  var rng = random.new(u64.wrap(seed)), lists = List<List<Size>>()
  for student in 0..size {
    var list = List<Size>()
    for other in 0..size {
      if other != student and rng.below(100) < percent { list.push(other) }
    }

    rng.shuffle(edit list)
    lists.push(list)
  }

  lists
}

fn would_move(list: [Size], partner: Size, other: Size) -> Bool {
  list.first_where(it => it == partner or it == other) == other and other != partner
}

pub fn count_by_hand(lists: [List<Size>], partners: [Size]) -> Int {
  var count = 0
  for a in 0..lists.size {
    for b in 0..a {
      if would_move(lists[a], partners[a], b) and would_move(lists[b], partners[b], a) {
        count += 1
      }
    }
  }

  count
}

// Every way to pair up students who have ranked each other.
pub fn all_pairings(lists: [List<Size>]) -> List<List<Size>> {
  var pairings: List<List<Size>> = [List.filled_by(lists.size, student => Size(student))]
  for a in 0..lists.size {
    for b in lists[a].filter(it => it < a and lists[it].has(a)) {
      var with_room = pairings.filter(partners => partners[a] == a and partners[b] == b)
      for edit partners in with_room { partners.swap(a, b) }
      pairings.append(with_room)
    }
  }

  pairings
}

expect all_pairings(random_lists(1, 6, 100)).size == 76

test "a list can't have its owner, a stranger, or someone twice" {
  expect Preferences.of([[0], []]) is none
  expect Preferences.of([[2], []]) is none
  expect Preferences.of([[1, 1], []]) is none
}

test "a pairing has only roommates who have each other, and who ranked each other" {
  wishes = preferences_of([[1, 2], [0], []])
  expect wishes.is_pairing([1, 0, 2]) and wishes.is_pairing([0, 1, 2])
  expect not wishes.is_pairing([2, 1, 0])
  expect not wishes.is_pairing([1, 1, 2])
  expect not wishes.is_pairing([1, 0])
}

test "a pairing is stable just when the model finds nobody tempted" (seed: Int, size: ClassSize) {
  wishes = preferences_of(random_lists(seed, size, 70))
  for partners in all_pairings(wishes.lists) {
    expect wishes.is_stable(partners) == (count_by_hand(wishes.lists, partners) == 0)
  }
}
