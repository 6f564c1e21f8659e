// Puts the groups in one marching order.
import ./blocks
import ./promises { GroupId, Promise, has_each_once, honors_all, is_marching_order }

// Returns none if no order keeps all of the promises. The groups come most senior first.
pub fn line_up(by_seniority: [GroupId], promises: [Promise]) -> List<GroupId>? {
  claim if result is some(order) {
    has_each_once(order, by_seniority) and honors_all(order, promises)
  }

  order = try order_blocks(by_seniority, promises)

  // This is also what notices a promise that's broken inside a block.
  if is_marching_order(order, by_seniority, promises) { order } else { none }
}

// Of the blocks that wait for no other, the one with the most senior group always goes next.
fn order_blocks(by_seniority: [GroupId], promises: [Promise]) -> List<GroupId>? {
  joined = try blocks.join(by_seniority, promises)
  precedence = joined.precedence(promises)

  var waits_for = List.filled(joined.members.size, 0)
  for block in precedence.targets { waits_for[block] += 1 }

  // A block is listed once for each of its groups.
  var unplaced = by_seniority.map(group => joined.number_of(group))
  var order = List<GroupId>()
  while not unplaced.is_empty() {
    next = try unplaced.first_where(block => waits_for[block] == 0)
    order.extend(joined.members[next])
    unplaced.retain(block => block != next)
    for later in precedence.successors(next) { waits_for[later] -= 1 }
  }

  order
}
