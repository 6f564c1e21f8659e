// Puts the groups in one marching order.
import bitset { BitSet }
import ./blocks { Blocks, is_block, stands_together }
import ./promises {
  AnyOrder, GroupId, Promise, can_all_be_kept, has_each_once, has_no_repeats, honors, honors_all,
  is_marching_order, is_valid_order, place,
}
import ./heads { is_free, is_valid_head }

// Returns none if no order keeps all of the promises. The groups come most senior first.
pub fn line_up(by_seniority: [GroupId], promises: [Promise]) -> List<GroupId>? {
  claim (result is not none) == can_all_be_kept(by_seniority, promises)
  claim if result is some(order) {
    has_each_once(order, by_seniority) and is_valid_order(order, by_seniority, promises)
  }

  order = try order_blocks(by_seniority, promises)

  // This is what notices blocks that wait for each other, or a promise that's broken inside one.
  if not is_marching_order(order, by_seniority, promises) { return none }
  prove is_valid_order(AnyOrder { groups: order }.groups, by_seniority, promises)
  order
}

// Of the blocks that wait for no other, the one with the most senior group always goes next.
fn order_blocks(by_seniority: [GroupId], promises: [Promise]) -> List<GroupId>? {
  claim if can_all_be_kept(by_seniority, promises) {
    result is some(order) and is_valid_order(order, by_seniority, promises)
  }

  joined = try blocks.join(by_seniority, promises)
  waits_for = joined.waits_for(promises)
  spec agree = can_all_be_kept(by_seniority, promises)

  // A block is listed once for each of its groups.
  ranked = by_seniority.map(group => joined.number_of(group))
  var order = List<GroupId>(), placed = BitSet.new()
  while ranked.first_where(block => not placed.has(block) and placed.has_all(waits_for[block]))
      is some(next) {
    invariant if agree {
      heads.is_made_of(order, placed, joined) and is_valid_head(order, by_seniority, promises)
    }

    prove if agree {
      is_valid_head(order + joined.members[next], by_seniority, promises)
    } by {
      heads.waiting_means(order, placed, joined, waits_for, by_seniority, promises)
      heads.free_block_may_follow(order, joined.members[next], by_seniority, promises)
    }

    order.extend(joined.members[next])
    placed.add(next)
  }

  prove if agree {
    every group in by_seniority { order.has(group) }
  } by {
    heads.waiting_means(order, placed, joined, waits_for, by_seniority, promises)
    prove every number, block in joined.members {
      if is_free(block, order, promises) { order.has(block[0]) }
    } by {
      prove ranked.has(number)
    }

    heads.some_block_is_free(order, joined.members, by_seniority, promises)
  }

  order
}
