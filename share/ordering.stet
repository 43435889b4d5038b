// The server moves a classmate with this, and the page uses it to show a move before it's saved.

// Puts `moved` just ahead of `before`, or last if that's none. If either has gone from the list,
// nothing changes.
pub fn move(edit ids: List<Text>, moved: Text, before: Text?) {
  claim is_permutation(ids, old ids)
  claim if (old ids).has(moved) and (old ids).has(before else moved) {
    is_moved(old ids, ids, moved, before)
  }

  // These follow from the first claim, but the store's rules need them spelled out.
  claim every id: Text { ids.has(id) == (old ids).has(id) }
  claim if (old ids).all_distinct(id => id) { ids.all_distinct(id => id) }

  from = ids.find(moved) else return
  to = if before is some(next) { ids.find(next) else return } else { ids.size }
  id = ids.remove(from)
  ids.insert(if from < to { to - 1 } else { to }, id)
}

// `moved` is now just ahead of `before`, or last, and the others are in the same order.
pub spec fn is_moved(earlier: [Text], later: [Text], moved: Text, before: Text?) -> Bool {
  if before == moved { return later == earlier }
  from = earlier.find(moved) else return false
  any to in 0..later.size {
    later[to] == moved
      and later.get(to + 1) == before
      and later[..to] + later[to + 1..] == earlier[..from] + earlier[from + 1..]
  }
}

test "a move goes up, down or to the end, and ignores anyone who has gone" {
  var ids: List<Text> = ["a", "b", "c"]
  move(edit ids, "c", "a")
  expect ids == ["c", "a", "b"]
  move(edit ids, "c", "b")
  expect ids == ["a", "c", "b"]
  move(edit ids, "a", none)
  expect ids == ["c", "b", "a"]
  move(edit ids, "c", each("c", "x"))
  move(edit ids, "x", "c")
  expect ids == ["c", "b", "a"]
}
