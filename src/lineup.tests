import random
import ./model { Wish, ahead, behind, six_groups }

test "with no promises, groups march by seniority" {
  expect line_up([], [])?.order == [] and line_up([3, 1, 2], [])?.order == [3, 1, 2]
}

test "a block marches by its most senior group" {
  expect line_up([1, 2, 3, 4], [behind(1, 4), behind(3, 1)])?.order == [4, 1, 3, 2]
  expect line_up([1, 2, 3, 4], [behind(1, 4), behind(3, 1)])?.blocks == [[4, 1, 3], [2]]
}

test "a junior group moves up to the one that it's promised a place ahead of" {
  expect line_up([1, 2, 3, 4], [ahead(3, 1)])?.order == [3, 1, 2, 4]
  expect line_up([1, 2, 3, 4], [ahead(3, 1), behind(4, 3)])?.order == [3, 4, 1, 2]
}

test "contradictions have no order" {
  groups = [1, 2, 3, 4]
  expect line_up(groups, [ahead(1, 2), ahead(2, 3), ahead(3, 1)]) is none
  expect line_up(groups, [behind(2, 1), behind(3, 1)]) is none
  expect line_up(groups, [behind(2, 1), behind(3, 2), behind(2, 3)]) is none
  expect line_up(groups, [behind(2, 1), ahead(2, 1)]) is none
  expect line_up(groups, [behind(2, 1), ahead(1, 3), ahead(3, 2)]) is none
}

fn expect_model_agrees(wishes: [Wish]) {
  var accepted = List<Promise>(), valid = model.all_orders(six_groups)
  for wish in model.as_promises(wishes) {
    wanted = accepted + [wish]
    remaining = valid.filter(order => model.is_kept(order, wish))
    best = model.most_senior(remaining, six_groups)
    expect line_up(six_groups, wanted)?.order == best
    expect line_up(six_groups, wanted.reversed())?.order == best

    if best is not none { (accepted, valid) = (wanted, remaining) }
  }
}

test "the order is the one of all valid orders that seniority prefers" (wishes: List<Wish>) {
  expect_model_agrees(wishes)
}

// Generated lists are mostly short, and deep chains need many wishes.
test "seniority prefers it after long lists of wishes too" {
  var rng = random.new(11)
  for _ in 0..200 { expect_model_agrees(model.random_wishes(edit rng, 12)) }
}
