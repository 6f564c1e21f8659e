// Puts the groups in one marching order.
import bitset { BitSet }
import ./blocks { Blocks, is_block, is_made_of }
import ./promises {
  AnyOrder, GroupId, Promise, can_all_be_kept, has_each_once, has_no_repeats, honors,
  is_marching_order, is_valid_order, place,
}

part proofs/lineup

// The same groups twice, from the head of the parade to its tail.
pub data Lineup { order: List<GroupId>, blocks: List<List<GroupId>> }

// The blocks are the order, cut wherever no promise ties a group to the one directly ahead.
pub spec fn are_blocks_of(pieces: [List<GroupId>], order: [GroupId], promises: [Promise]) -> Bool {
  pieces.flat_map(block => block) == order and every block in pieces { is_block(block, promises) }
}

// No order that keeps every promise puts a group further forward without putting a more senior
// group further back.
pub spec fn follows_seniority(
  order: [GroupId],
  by_seniority: [GroupId],
  promises: [Promise],
) -> Bool {
  every other: AnyOrder {
    if is_valid_order(other.groups, by_seniority, promises) {
      is_as_fair(order, other.groups, by_seniority)
    }
  }
}

// Whoever stands further forward in the other order has a senior who stands further back there.
spec fn is_as_fair(order: [GroupId], other: [GroupId], by_seniority: [GroupId]) -> Bool {
  every at, group in by_seniority {
    if place(other, group) < place(order, group) {
      any senior in by_seniority[..at] { place(other, senior) > place(order, senior) }
    }
  }
}

spec fn is_unnamed(group: GroupId, promises: [Promise]) -> Bool {
  every promise in promises { promise.group_id != group and promise.other_id != group }
}

// Of two groups that no promise names, the junior one never marches ahead.
pub spec fn spares_bystanders(
  order: [GroupId],
  by_seniority: [GroupId],
  promises: [Promise],
) -> Bool {
  every at, junior in by_seniority {
    every senior in by_seniority[..at] {
      if is_unnamed(senior, promises) and is_unnamed(junior, promises) {
        place(order, senior) < place(order, junior)
      }
    }
  }
}

// Returns none if no order keeps all of the promises. The groups come most senior first.
pub fn line_up(by_seniority: [GroupId], promises: [Promise]) -> Lineup? {
  claim (result is not none) == can_all_be_kept(by_seniority, promises)
  claim if result is some(lined) {
    has_each_once(lined.order, by_seniority)
      and is_valid_order(lined.order, by_seniority, promises)
      and are_blocks_of(lined.blocks, lined.order, promises)
      and follows_seniority(lined.order, by_seniority, promises)
      and spares_bystanders(lined.order, by_seniority, promises)
  }

  lined = try order_blocks(by_seniority, promises)

  // This is what notices blocks that wait for each other, or a promise that's broken inside one.
  if not is_marching_order(lined.order, by_seniority, promises) { return none }
  proof seniority_spares_bystanders(lined.order, by_seniority, promises)
  lined
}

// The order doesn't depend on the sequence in which the promises were made.
pub proof fn sequence_is_ignored(
  by_seniority: [GroupId],
  promises: [Promise],
  shuffled: [Promise],
) {
  require is_permutation(promises, shuffled)
  claim if line_up(by_seniority, promises) returns one
      and line_up(by_seniority, shuffled) returns other {
    one?.order == other?.order
  }

  prove every order: AnyOrder {
    is_valid_order(order.groups, by_seniority, promises)
      == is_valid_order(order.groups, by_seniority, shuffled)
  }

  if line_up(by_seniority, promises) returns some(a)
      and line_up(by_seniority, shuffled) returns some(b) {
    only_one_is_fairest(a.order, b.order, by_seniority, promises)
  }
}

// Fills the parade from its tail. Of the blocks that needn't be ahead of any that's left, the most
// junior goes last. Filling it from the head would let others pass a senior block while it waits.
fn order_blocks(by_seniority: [GroupId], promises: [Promise]) -> Lineup? {
  claim if can_all_be_kept(by_seniority, promises) {
    result is some(lined)
      and is_valid_order(lined.order, by_seniority, promises)
      and are_blocks_of(lined.blocks, lined.order, promises)
      and follows_seniority(lined.order, by_seniority, promises)
  }

  joined = try blocks.join(by_seniority, promises)
  holds_up = joined.links(:behind, promises)
  ranked = rank_blocks(joined, by_seniority)
  spec agree = can_all_be_kept(by_seniority, promises)
  prove if agree {
    every number, block in joined.members { by_seniority.has(block[0]) and ranked.has(number) }
  }

  var tail = List<GroupId>(), pieces = List<List<GroupId>>(), placed = BitSet.new()
  while ranked.find_last_where(block => not placed.has(block) and placed.has_all(holds_up[block]))
      is some(last) {
    invariant if agree { is_made_of(tail, placed, joined) }
    invariant if agree { are_blocks_of(pieces, tail, promises) }
    invariant if agree { is_fair_tail(tail, by_seniority, promises) }

    block = joined.members[ranked[last]]
    prove if agree { is_fair_tail(block + tail, by_seniority, promises) } by {
      holding_up_means(tail, placed, joined, holds_up, by_seniority, promises)
      junior_block_goes_last(block, tail, placed, joined, by_seniority, promises)
    }

    tail = block + tail
    pieces.insert(0, block)
    placed.add(ranked[last])
  }

  prove if agree {
    is_valid_order(tail, by_seniority, promises) and follows_seniority(tail, by_seniority, promises)
  } by {
    holding_up_means(tail, placed, joined, holds_up, by_seniority, promises)
    tail_is_complete(tail, placed, joined, by_seniority, promises)
  }

  Lineup { order: tail, blocks: pieces }
}

// The blocks' numbers, most senior first. A block goes by its most senior group.
fn rank_blocks(joined: Blocks, by_seniority: [GroupId]) -> List<Int> {
  claim is_ranked(result, joined.members, by_seniority)
  claim every number, block in joined.members {
    result.has(number) == (rank(block, by_seniority) < by_seniority.size)
  }

  var ranked = List<Int>()
  for at, group in by_seniority {
    invariant every number, block in joined.members {
      ranked.has(number) == (rank(block, by_seniority) < at)
    }

    ranked.push_unique(joined.number_of(group))
  }

  ranked
}
