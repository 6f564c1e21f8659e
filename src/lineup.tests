import ./model { Wish, ahead, behind, six_groups }

test "with no promises, groups march by seniority" {
  expect line_up([], [])?.order == [] and line_up([3, 1, 2], [])?.order == [3, 1, 2]
}

test "a block marches by its most senior group" {
  expect line_up([1, 2, 3, 4], [behind(1, 4), behind(3, 1)])?.order == [4, 1, 3, 2]
  expect line_up([1, 2, 3, 4], [behind(1, 4), behind(3, 1)])?.blocks == [[4, 1, 3], [2]]
}

test "a senior group waits for one that's promised a place ahead of it" {
  expect line_up([1, 2, 3, 4], [ahead(3, 1)])?.order == [2, 3, 1, 4]
}

test "contradictions have no order" {
  groups = [1, 2, 3, 4]
  expect line_up(groups, [ahead(1, 2), ahead(2, 3), ahead(3, 1)]) is none
  expect line_up(groups, [behind(2, 1), behind(3, 1)]) is none
  expect line_up(groups, [behind(2, 1), behind(3, 2), behind(2, 3)]) is none
  expect line_up(groups, [behind(2, 1), ahead(2, 1)]) is none
  expect line_up(groups, [behind(2, 1), ahead(1, 3), ahead(3, 2)]) is none
}

test "the order is the one of all valid orders that seniority prefers" (wishes: List<Wish>) {
  var accepted = List<Promise>(), valid = model.all_orders(six_groups)
  for wish in model.as_promises(wishes) {
    wanted = accepted + [wish]
    remaining = valid.filter(order => model.is_kept(order, wish))
    best = model.most_senior(remaining, six_groups, wanted)
    expect line_up(six_groups, wanted)?.order == best

    if best is not none { (accepted, valid) = (wanted, remaining) }
  }
}
