// The server moves a classmate with this, and the page uses it to show a move before it's saved.

// Puts `moved` just ahead of `before`, or last if that's none. If either has gone from the list,
// nothing changes.
pub fn move(edit ids: List<Text>, moved: Text, before: Text?) {
  claim is_permutation(ids, old ids)

  from = ids.find(moved) else return
  to = if before is some(next) { ids.find(next) else return } else { ids.size }
  id = ids.remove(from)
  ids.insert(if from < to { to - 1 } else { to }, id)
}

test "a move goes up, down or to the end, and ignores anyone who has gone" {
  var ids: List<Text> = ["a", "b", "c"]
  move(edit ids, "c", "a")
  expect ids == ["c", "a", "b"]
  move(edit ids, "c", "b")
  expect ids == ["a", "c", "b"]
  move(edit ids, "a", none)
  expect ids == ["c", "b", "a"]
  move(edit ids, "c", each("c", "x"))
  move(edit ids, "x", "c")
  expect ids == ["c", "b", "a"]
}
