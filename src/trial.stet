// Shows that a position is possible, by letting other blocks go first until a block has it.
import bitset { BitSet }
import ./blocks { Blocks, is_made_of }
import ./promises { AnyOrder, GroupId, Promise, can_all_be_kept, is_valid_order, place }
import ./proofs/free_blocks { is_free, is_valid_head }

// Some order has the group at this position, counting from 1, and keeps every promise.
pub spec fn can_march_at(
  group: GroupId,
  position: Int,
  groups: [GroupId],
  promises: [Promise],
) -> Bool {
  any order: AnyOrder {
    is_valid_order(order.groups, groups, promises) and place(order.groups, group) + 1 == position
  }
}

pub spec fn can_start_at(
  block: [GroupId],
  position: Int,
  groups: [GroupId],
  promises: [Promise],
) -> Bool {
  every offset, group in block { can_march_at(group, position + offset, groups, promises) }
}

// The block can start at each of them, and one is where it starts now.
pub spec fn are_starts_of(
  starts: [Int],
  block: [GroupId],
  order: [GroupId],
  promises: [Promise],
) -> Bool {
  block.size > 0
    and starts.has(place(order, block[0]) + 1)
    and every start in starts { can_start_at(block, start, order, promises) }
}

// Where the block `own` starts in this order, and wherever else the queues show that it could.
pub fn starts(
  own: Size,
  queues: [List<Size>],
  joined: Blocks,
  waits_for: [BitSet],
  order: [GroupId],
  promises: [Promise],
) -> List<Int> {
  require own < joined.members.size
  proved require is_valid_order(order, order, promises), can_all_be_kept(order, promises)
  proved require joined.divides(order, promises), joined.are_links(waits_for, :ahead, promises)
  claim are_starts_of(result, joined.members[own], order, promises)

  block = joined.members[own]
  now = 1 + (order.find(block[0]) else panic("the blocks were made from this order"))
  prove can_start_at(block, now, order, promises) by {
    blocks.stands_together(block, order, order, promises)
  }

  var found = BitSet.new()
  found.add(now)
  for queue in queues {
    invariant found.has(now) and every start: Int {
      if found.has(start) { can_start_at(block, start, order, promises) }
    }

    for opening in openings(own, queue, joined, waits_for, order, promises) { found.add(opening) }
  }

  found.list().map(start => Int(start))
}

// Sends off the blocks in `queue` one by one, and returns each position at which the block `own`
// could have gone instead. Panics if one of them isn't free to go in its turn.
fn openings(
  own: Size,
  queue: [Size],
  joined: Blocks,
  waits_for: [BitSet],
  groups: [GroupId],
  promises: [Promise],
) -> List<Size> {
  require own < joined.members.size
  proved require can_all_be_kept(groups, promises), joined.divides(groups, promises)
  proved require joined.are_links(waits_for, :ahead, promises)
  claim every start in result { can_start_at(joined.members[own], start, groups, promises) }

  var starts = List<Size>(), gone = BitSet.new(), position: Size = 1
  spec var head = groups[..0]
  for turn in 0..=queue.size {
    invariant is_valid_head(head, groups, promises) and is_made_of(head, gone, joined)
    invariant position == head.size + 1 and not gone.has(own)

    proof free_blocks.waiting_means(head, gone, joined, waits_for, groups, promises)
    if gone.has_all(waits_for[own]) {
      proof free_block_can_start(head, joined.members[own], groups, promises)
      starts.push(position)
    }

    next = queue.get(turn) else break
    if next == own or gone.has(next) or not gone.has_all(waits_for[next]) {
      panic("the search let a block go that isn't free to")
    }

    position += joined.members[next].size
    proof free_blocks.free_block_may_follow(head, joined.members[next], groups, promises)
    spec head = head + joined.members[next]
    gone.add(next)
  }

  starts
}

proof fn free_block_can_start(
  head: [GroupId],
  block: [GroupId],
  groups: [GroupId],
  promises: [Promise],
) {
  require can_all_be_kept(groups, promises), is_valid_head(head, groups, promises)
  require blocks.is_block(block, promises), is_free(block, head, promises)
  require every group in block { groups.has(group) and not head.has(group) }
  claim can_start_at(block, head.size + 1, groups, promises)

  free_blocks.free_block_may_follow(head, block, groups, promises)
  prove every valid: AnyOrder {
    if is_valid_order(valid.groups, groups, promises) {
      can_start_at(block, head.size + 1, groups, promises)
    }
  } by {
    free_blocks.head_can_be_finished(head + block, valid.groups, groups, promises)
  }
}

// It doesn't matter how the groups are listed.
pub proof fn listing_is_ignored(order: [GroupId], groups: [GroupId], promises: [Promise]) {
  require is_valid_order(order, groups, promises)
  claim every other: AnyOrder {
    if is_valid_order(other.groups, order, promises) {
      is_valid_order(other.groups, groups, promises)
    }
  }
}
