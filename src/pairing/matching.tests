import ./preferences { ClassSize, all_pairings, count_by_hand, preferences_of, random_lists }

test "a stable pairing is chosen, even where the greedy one differs" {
  // Greed would pair 0 with 1, though 0 and 2 would both rather be together.
  wishes = preferences_of([[2, 1], [0], [3, 4, 0], [], []])
  expect greedy.pairing(wishes) == [1, 0, 2, 3, 4]
  expect find(wishes) == Matching { partners: [2, 1, 0, 3, 4], tempted: Set() }
}

test "without a stable pairing, the keenest pair goes first" {
  // Students 0, 1 and 2 chase each other, and 0 has also put 3, who ranks nobody, at the top.
  found = find(preferences_of([[3, 1, 2], [2, 0], [0, 1], []]))
  expect found.partners == [0, 2, 1, 3]
  expect found.tempted.size == 1 and found.tempted.has((0, 2))
}

test "of two pairs that are equally keen, the more even one goes first" {
  expect greedy.pairing(preferences_of([[3, 2, 1], [0], [3, 0], []])) == [2, 1, 0, 3]
}

// Takes the keenest pair that's left, again and again.
fn greedy_by_hand(lists: [List<Size>]) -> List<Size> {
  var partners = List.filled_by(lists.size, student => Size(student))
  loop {
    var free = List<(Int, Int, Int, Int, Int)>()
    for one, list in lists {
      for there, other in list {
        back = lists[other].find(one) else continue
        if one < other and partners[one] == one and partners[other] == other {
          free.push((there + back, (there - back).abs(), one, there, other))
        }
      }
    }

    (_, _, first, _, second) = free.min() else return partners
    partners.swap(first, second)
  }
}

test "the fallback takes pairs in the order that the model does" (seed: Int, size: ClassSize) {
  for percent in [60, 100] {
    wishes = preferences_of(random_lists(seed, size, percent))
    (found, expected) = (find(wishes), greedy_by_hand(wishes.lists))
    expect greedy.pairing(wishes) == expected
    expect found.tempted.is_empty() or found.partners == expected
  }
}

test "the temptations are counted as the model counts them" (seed: Int, size: ClassSize) {
  for percent in [60, 100] {
    lists = random_lists(seed, size, percent)
    found = find(preferences_of(lists))
    expect all_pairings(lists).has(found.partners)
    expect found.tempted.size == count_by_hand(lists, found.partners)
  }
}

test "it pairs a large class, and one in which everybody ranks everybody" {
  set_time_limit(2m)
  for (size, percent) in [(2_000, 3), (300, 100)] {
    lists = random_lists(7, size, percent)
    found = find(preferences_of(lists))
    expect found.tempted.size == count_by_hand(lists, found.partners)
  }
}
