import ./model { Wish, ahead, behind, six_groups }

test "each kind of contradiction is recognized" {
  expect is_contradiction([behind(2, 1), behind(3, 1)])
  expect is_contradiction([behind(3, 1), behind(3, 2)])
  expect is_contradiction([ahead(1, 2), ahead(2, 3), ahead(3, 1)])

  // 3 would have to march between a band and its group.
  expect is_contradiction([behind(2, 1), ahead(1, 3), ahead(3, 2)])

  // Each band is ahead of the other's group, so the two blocks would be in the same place.
  expect is_contradiction([ahead(1, 4), behind(4, 3), ahead(3, 2), behind(2, 1)])
}

test "promises that agree aren't a contradiction, even if they go round" {
  expect not is_contradiction([]) and not is_contradiction([ahead(1, 2)])
  expect not is_contradiction([behind(2, 1), behind(2, 1)])
  expect not is_contradiction([ahead(1, 3), behind(3, 2), behind(2, 1)])
}

test "no order keeps what's called a contradiction" (wishes: List<Wish>) {
  chain = model.as_promises(wishes.first_items(4))
  if is_contradiction(chain) { expect model.valid_orders(six_groups, chain).is_empty() }
}
