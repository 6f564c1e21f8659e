import ./model { ahead, behind }

test "an order has each group once" {
  expect is_marching_order([], [], []) and is_marching_order([3, 1, 2], [1, 2, 3], [])
  wrong: List<List<GroupId>> = [[1, 2], [1, 2, 2], [1, 2, 4], [1, 2, 3, 4]]
  for order in wrong { expect not is_marching_order(order, [1, 2, 3], []) }

  // A group that's listed twice doesn't make room for a stranger.
  expect not is_marching_order([1, 7], [1, 1], [])
}

test "ahead allows groups in between, and directly behind doesn't" {
  order = [1, 2, 3]
  expect is_marching_order(order, order, [ahead(1, 3), ahead(1, 2), behind(3, 2)])
  for broken in [ahead(3, 1), ahead(1, 1), ahead(1, 4), behind(3, 1), behind(1, 2)] {
    expect not is_marching_order(order, order, [broken])
  }
}
