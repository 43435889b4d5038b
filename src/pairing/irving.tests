import ./preferences { ClassSize, all_pairings, count_by_hand, preferences_of, random_lists }

fn solve(lists: List<List<Size>>) -> List<Size>? { stable_pairing(preferences_of(lists)) }

test "the six students in Irving's paper get the pairing that he gives" {
  partners = solve([
    [3, 5, 1, 4, 2],
    [5, 2, 4, 0, 3],
    [3, 4, 0, 5, 1],
    [1, 5, 4, 0, 2],
    [3, 1, 2, 5, 0],
    [4, 0, 3, 1, 2],
  ])
  expect partners == some([5, 2, 1, 4, 3, 0])
}

test "three students who each like the next one best have no stable pairing" {
  expect solve([[1, 2], [2, 0], [0, 1]]) is none
  expect solve([[1, 2, 3], [2, 0, 3], [0, 1, 3], [0, 1, 2]]) is none
}

test "a stable pairing may leave students unpaired" {
  expect solve([]) == some([])
  expect solve([[]]) == some([0])
  expect solve([[1], [2], [0]]) == some([0, 1, 2])
  expect solve([[1, 2], [0, 2], [0, 1]]) == some([1, 0, 2])
}

test "it agrees with trying every pairing" (seed: Int, size: ClassSize) {
  for percent in [50, 85, 100] {
    lists = random_lists(seed, size, percent)
    stable = all_pairings(lists).filter(partners => count_by_hand(lists, partners) == 0)
    match solve(lists) {
      some(partners) => expect stable.has(partners)
      none => expect stable.is_empty()
    }
  }
}
