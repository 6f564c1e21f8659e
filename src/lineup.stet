// Puts the groups in one marching order.
import bitset { BitSet }
import ./blocks { Blocks, is_block }
import ./heads { is_free, is_valid_head }
import ./promises {
  GroupId, Promise, can_all_be_kept, has_each_once, is_marching_order, is_valid_order, place,
}

part proofs/lineup

// The same groups twice, from the head of the parade to its tail.
pub data Lineup { order: List<GroupId>, blocks: List<List<GroupId>> }

// The blocks are the order, cut wherever no promise ties a group to the one directly ahead.
pub spec fn are_blocks_of(pieces: [List<GroupId>], order: [GroupId], promises: [Promise]) -> Bool {
  pieces.flat_map(block => block) == order and every block in pieces { is_block(block, promises) }
}

// How many groups are more senior than all of the block's.
spec fn rank(block: [GroupId], by_seniority: [GroupId]) -> Int {
  by_seniority.find_where(group => block.has(group)) else by_seniority.size
}

// Each block is more senior than any later one that was free to go in its place.
pub spec fn follows_seniority(
  pieces: [List<GroupId>],
  by_seniority: [GroupId],
  promises: [Promise],
) -> Bool {
  every later in 0..pieces.size {
    every at in 0..later { may_pass(pieces, at, pieces[later], by_seniority, promises) }
  }
}

spec fn may_pass(
  pieces: [List<GroupId>],
  at: Int,
  passed: [GroupId],
  by_seniority: [GroupId],
  promises: [Promise],
) -> Bool {
  require 0 <= at < pieces.size

  rank(pieces[at], by_seniority) < rank(passed, by_seniority)
    or not is_free(passed, pieces[..at].flat_map(block => block), promises)
}

spec fn is_unnamed(group: GroupId, promises: [Promise]) -> Bool {
  every promise in promises { promise.group_id != group and promise.other_id != group }
}

// Of two groups that no promise names, the junior one never marches ahead.
pub spec fn spares_bystanders(
  order: [GroupId],
  by_seniority: [GroupId],
  promises: [Promise],
) -> Bool {
  every at, junior in by_seniority {
    every senior in by_seniority[..at] {
      if is_unnamed(senior, promises) and is_unnamed(junior, promises) {
        place(order, senior) < place(order, junior)
      }
    }
  }
}

// Returns none if no order keeps all of the promises. The groups come most senior first.
pub fn line_up(by_seniority: [GroupId], promises: [Promise]) -> Lineup? {
  claim (result is not none) == can_all_be_kept(by_seniority, promises)
  claim if result is some(lined) {
    has_each_once(lined.order, by_seniority)
      and is_valid_order(lined.order, by_seniority, promises)
      and are_blocks_of(lined.blocks, lined.order, promises)
      and follows_seniority(lined.blocks, by_seniority, promises)
      and spares_bystanders(lined.order, by_seniority, promises)
  }

  lined = try order_blocks(by_seniority, promises)

  // This is what notices blocks that wait for each other, or a promise that's broken inside one.
  if not is_marching_order(lined.order, by_seniority, promises) { return none }
  proof seniority_spares_bystanders(lined.blocks, lined.order, by_seniority, promises)
  lined
}

// Of the blocks that wait for no other, the one with the most senior group always goes next.
fn order_blocks(by_seniority: [GroupId], promises: [Promise]) -> Lineup? {
  claim if can_all_be_kept(by_seniority, promises) {
    result is some(lined)
      and is_valid_order(lined.order, by_seniority, promises)
      and are_blocks_of(lined.blocks, lined.order, promises)
      and follows_seniority(lined.blocks, by_seniority, promises)
  }

  joined = try blocks.join(by_seniority, promises)
  waits_for = joined.waits_for(promises)
  spec agree = can_all_be_kept(by_seniority, promises)

  // A block is listed once for each of its groups.
  ranked = by_seniority.map(group => joined.number_of(group))
  var order = List<GroupId>(), pieces = List<List<GroupId>>(), placed = BitSet.new()
  while ranked.find_where(block => not placed.has(block) and placed.has_all(waits_for[block]))
      is some(best) {
    invariant if agree {
      heads.is_made_of(order, placed, joined) and is_valid_head(order, by_seniority, promises)
    }

    invariant if agree { are_blocks_of(pieces, order, promises) }
    invariant if agree {
      is_fair_so_far(pieces, joined.members, by_seniority, promises)
    }

    block = joined.members[ranked[best]]
    prove if agree {
      is_best_free(block, order, joined.members, by_seniority, promises)
    } by {
      heads.waiting_means(order, placed, joined, waits_for, by_seniority, promises)
      ranks_are_listed(ranked, joined, by_seniority, promises)
    }

    prove if agree { is_valid_head(order + block, by_seniority, promises) } by {
      heads.free_block_may_follow(order, block, by_seniority, promises)
    }

    prove if agree {
      is_fair_so_far(pieces + [block], joined.members, by_seniority, promises)
    } by {
      best_is_fair(pieces, block, joined.members, by_seniority, promises)
    }

    order.extend(block)
    pieces.push(block)
    placed.add(ranked[best])
  }

  prove if agree {
    every group in by_seniority { order.has(group) }
  } by {
    heads.waiting_means(order, placed, joined, waits_for, by_seniority, promises)
    ranks_are_listed(ranked, joined, by_seniority, promises)
    heads.some_block_is_free(order, joined.members, by_seniority, promises)
  }

  Lineup { order, blocks: pieces }
}
