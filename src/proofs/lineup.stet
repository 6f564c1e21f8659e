// Why always sending the most junior free block to the back follows seniority. Take any valid order
// that ends with the tail so far, and move that block back until it meets the tail. Every promise
// is still kept, only that block loses places, and a group that's senior to all of it gains.
part of lineup

// Whatever valid order you take, one that ends with this tail is at least as fair.
spec fn is_fair_tail(tail: [GroupId], by_seniority: [GroupId], promises: [Promise]) -> Bool {
  every other: AnyOrder {
    if is_valid_order(other.groups, by_seniority, promises) {
      can_match(tail, other.groups, by_seniority, promises)
    }
  }
}

spec fn can_match(
  tail: [GroupId],
  other: [GroupId],
  by_seniority: [GroupId],
  promises: [Promise],
) -> Bool {
  any head: AnyOrder {
    is_valid_order(head.groups + tail, by_seniority, promises)
      and is_as_fair(head.groups + tail, other, by_seniority)
  }
}

// The block isn't in the tail yet, but everyone who's promised a place behind it is.
spec fn may_precede(block: [GroupId], tail: [GroupId], promises: [Promise]) -> Bool {
  (every group in block { not tail.has(group) }) and every promise in promises {
    if block.has(promise.front()) { block.has(promise.rear()) or tail.has(promise.rear()) }
  }
}

spec fn splits_no_block(tail: [GroupId], promises: [Promise]) -> Bool {
  every promise in promises {
    if promise.kind is :directly_behind { tail.has(promise.group_id) == tail.has(promise.other_id) }
  }
}

// How many groups are more senior than all of the block's.
spec fn rank(block: [GroupId], by_seniority: [GroupId]) -> Int {
  by_seniority.find_where(group => block.has(group)) else by_seniority.size
}

spec fn is_ranked(numbers: [Int], members: [List<GroupId>], by_seniority: [GroupId]) -> Bool {
  (every number in numbers { 0 <= number < members.size }) and every later in 0..numbers.size {
    every at in 0..later {
      rank(members[numbers[at]], by_seniority) < rank(members[numbers[later]], by_seniority)
    }
  }
}

// The code's test on sets of numbers says exactly whether a block may go ahead of the tail.
proof fn holding_up_means(
  tail: [GroupId],
  placed: BitSet,
  joined: Blocks,
  holds_up: [BitSet],
  groups: [GroupId],
  promises: [Promise],
) {
  require can_all_be_kept(groups, promises), joined.divides(groups, promises)
  require joined.are_links(holds_up, :behind, promises), is_made_of(tail, placed, joined)
  claim every number, block in joined.members {
    may_precede(block, tail, promises)
      == (not placed.has(number) and every rear: Int {
        if holds_up[number].has(rear) { placed.has(rear) }
      })
  }

  prove every promise in promises { groups.has(promise.front()) and groups.has(promise.rear()) }
  prove every group in groups {
    0 <= joined.number(group) < joined.members.size
      and tail.has(group) == placed.has(joined.number(group))
  }
}

// The block that stands just ahead of the tail in a valid order is one that the code could choose.
proof fn last_block_may_precede(
  head: [GroupId],
  tail: [GroupId],
  placed: BitSet,
  joined: Blocks,
  groups: [GroupId],
  promises: [Promise],
) {
  require joined.divides(groups, promises), is_made_of(tail, placed, joined)
  require head.size > 0, is_valid_order(head + tail, groups, promises)

  spec last = head[head.size - 1]
  claim 0 <= joined.number(last) < joined.members.size
    and joined.members[joined.number(last)].has(last)
    and may_precede(joined.members[joined.number(last)], tail, promises)

  spec order = head + tail
  prove order[head.size - 1] == last and groups.has(last) and not tail.has(last)
  spec block = joined.members[joined.number(last)]
  prove block.has(last)
  block_is_a_slice(block, order, groups, promises)
  prove every promise in promises {
    order.has(promise.front())
      and order.has(promise.rear())
      and place(order, promise.front()) < place(order, promise.rear())
  }
}

proof fn block_is_a_slice(
  block: [GroupId],
  order: [GroupId],
  groups: [GroupId],
  promises: [Promise],
) {
  require is_block(block, promises), is_valid_order(order, groups, promises), groups.has(block[0])

  spec start = place(order, block[0])
  claim 0 <= start and start + block.size <= order.size
  claim every group in order {
    block.has(group) == (start <= place(order, group) < start + block.size)
  }

  blocks.stands_together(block, order, groups, promises)
  prove place(order, block[block.size - 1]) == start + block.size - 1
  prove every at, group in order {
    if start <= at < start + block.size { block[at - start] == group }
  }
}

// The order with the groups in `from..to` moved back, so that they end at `end`.
spec fn moved_back(order: [GroupId], from: Int, to: Int, end: Int) -> [GroupId] {
  opaque

  require 0 <= from <= to <= end <= order.size

  order[..from] + order[to..end] + order[from..to] + order[end..]
}

proof fn places_after_moving(order: [GroupId], from: Int, to: Int, end: Int) {
  require 0 <= from <= to <= end <= order.size, has_no_repeats(order)

  spec moved = moved_back(order, from, to, end)
  claim has_no_repeats(moved) and every group in moved { order.has(group) }
  claim every group in order {
    at = place(order, group)
    place(moved, group)
      == if at < from or at >= end {
        at
      } else if at < to {
        at + end - to
      } else {
        at - (to - from)
      }
  }
}

// The rival is the block that the head ends with. If it's another, the block moves back past it.
proof fn moving_back_is_fair(
  block: [GroupId],
  rival: [GroupId],
  head: [GroupId],
  tail: [GroupId],
  by_seniority: [GroupId],
  promises: [Promise],
) {
  require is_valid_order(head + tail, by_seniority, promises), is_block(block, promises)
  require by_seniority.has(block[0]), may_precede(block, tail, promises), head.size > 0
  require splits_no_block(tail, promises)
  require is_block(rival, promises),
    rival.has(head[head.size - 1]),
    may_precede(rival, tail, promises)
  require by_seniority.has(rival[0])
  require rival == block
    or (rank(rival, by_seniority) < rank(block, by_seniority)
      and every group in block { not rival.has(group) })
  claim can_match(block + tail, head + tail, by_seniority, promises)

  spec order = head + tail
  spec from = place(order, block[0])
  spec to = from + block.size
  block_is_a_slice(block, order, by_seniority, promises)
  prove order[from..to] == block by { blocks.stands_together(block, order, by_seniority, promises) }

  spec moved = moved_back(order, from, to, head.size)
  places_after_moving(order, from, to, head.size)
  prove every group in tail { place(order, group) >= head.size }
  prove every promise in promises { honors(moved, promise) } by {
    prove honors(order, promise)
    prove order.has(promise.group_id) and order.has(promise.other_id)
  }

  prove is_valid_order(moved, by_seniority, promises)
  prove place(order, head[head.size - 1]) == head.size - 1
  if rival == block {
    prove to == head.size
  } else {
    // The rival's most senior group gains, and is senior to every group that loses.
    spec senior = by_seniority[rank(rival, by_seniority)]
    block_is_a_slice(rival, order, by_seniority, promises)
    prove rival.has(senior) and order.has(senior) and not tail.has(senior)
    prove to <= place(order, senior) < head.size
    prove every at, group in by_seniority {
      if place(order, group) < place(moved, group) {
        block.has(group) and by_seniority[..at].has(senior)
      }
    }
  }

  prove is_as_fair(moved, order, by_seniority)

  spec rest = AnyOrder { groups: order[..from] + order[to..head.size] }
  prove rest.groups + (block + tail) == moved
}

proof fn fairness_carries_over(a: [GroupId], b: [GroupId], c: [GroupId], by_seniority: [GroupId]) {
  require is_as_fair(a, b, by_seniority), is_as_fair(b, c, by_seniority)
  claim is_as_fair(a, c, by_seniority)

  // The most senior group whose place differs at all decides both comparisons.
  if by_seniority.find_where(
    group => place(a, group) != place(b, group) or place(b, group) != place(c, group)
  ) is some(first) {
    prove place(a, by_seniority[first]) <= place(b, by_seniority[first])
    prove place(b, by_seniority[first]) <= place(c, by_seniority[first])
  }
}

proof fn junior_block_goes_last(
  block: List<GroupId>,
  tail: [GroupId],
  placed: BitSet,
  joined: Blocks,
  by_seniority: [GroupId],
  promises: [Promise],
) {
  require joined.divides(by_seniority, promises), is_made_of(tail, placed, joined)
  require is_fair_tail(tail, by_seniority, promises)
  require joined.members.has(block), may_precede(block, tail, promises)
  require every other in joined.members {
    if other != block and may_precede(other, tail, promises) {
      rank(other, by_seniority) < rank(block, by_seniority)
    }
  }

  claim is_fair_tail(block + tail, by_seniority, promises)

  prove is_block(block, promises) and by_seniority.has(block[0])
  prove every head: AnyOrder {
    if is_valid_order(head.groups + tail, by_seniority, promises) {
      can_match(block + tail, head.groups + tail, by_seniority, promises)
    }
  } by {
    last_block_may_precede(head.groups, tail, placed, joined, by_seniority, promises)
    spec last = head.groups[head.groups.size - 1]
    spec rival = joined.members[joined.number(last)]
    moving_back_is_fair(block, rival, head.groups, tail, by_seniority, promises)
  }

  longer_tail_is_fair(block + tail, tail, by_seniority, promises)
}

proof fn longer_tail_is_fair(
  longer: [GroupId],
  tail: [GroupId],
  by_seniority: [GroupId],
  promises: [Promise],
) {
  require is_fair_tail(tail, by_seniority, promises)
  require every head: AnyOrder {
    if is_valid_order(head.groups + tail, by_seniority, promises) {
      can_match(longer, head.groups + tail, by_seniority, promises)
    }
  }

  claim is_fair_tail(longer, by_seniority, promises)

  prove every other: AnyOrder {
    every head: AnyOrder {
      every rest: AnyOrder {
        if is_as_fair(rest.groups + longer, head.groups + tail, by_seniority)
            and is_as_fair(head.groups + tail, other.groups, by_seniority) {
          is_as_fair(rest.groups + longer, other.groups, by_seniority)
        }
      }
    }
  } by {
    fairness_carries_over(rest.groups + longer, head.groups + tail, other.groups, by_seniority)
  }
}

// Once no block may go ahead of the tail, nothing can, so it's the whole order.
proof fn tail_is_complete(
  tail: [GroupId],
  placed: BitSet,
  joined: Blocks,
  by_seniority: [GroupId],
  promises: [Promise],
) {
  require can_all_be_kept(by_seniority, promises), is_fair_tail(tail, by_seniority, promises)
  require joined.divides(by_seniority, promises), is_made_of(tail, placed, joined)
  require every block in joined.members { not may_precede(block, tail, promises) }
  claim is_valid_order(tail, by_seniority, promises)
    and follows_seniority(tail, by_seniority, promises)

  prove every head: AnyOrder {
    if is_valid_order(head.groups + tail, by_seniority, promises) { head.groups + tail == tail }
  } by {
    if head.groups.size > 0 {
      last_block_may_precede(head.groups, tail, placed, joined, by_seniority, promises)
    }
  }
}

proof fn only_one_is_fairest(
  a: [GroupId],
  b: [GroupId],
  by_seniority: [GroupId],
  promises: [Promise],
) {
  require is_valid_order(a, by_seniority, promises), follows_seniority(a, by_seniority, promises)
  require is_valid_order(b, by_seniority, promises), follows_seniority(b, by_seniority, promises)
  claim a == b

  // Each is as fair as the other, so there's no most senior group on which they differ.
  prove is_as_fair(a, AnyOrder { groups: b }.groups, by_seniority)
  prove by_seniority.find_where(group => place(a, group) != place(b, group)) is none
  prove every at, group in a { place(b, group) == at }
}

// If the junior one were ahead, the two could swap, and no group senior to both would move.
proof fn seniority_spares_bystanders(
  order: [GroupId],
  by_seniority: [GroupId],
  promises: [Promise],
) {
  require is_valid_order(order, by_seniority, promises)
  require follows_seniority(order, by_seniority, promises)
  claim spares_bystanders(order, by_seniority, promises)

  prove every junior in 0..by_seniority.size {
    every senior in 0..junior {
      if is_unnamed(by_seniority[senior], promises) and is_unnamed(by_seniority[junior], promises) {
        place(order, by_seniority[senior]) < place(order, by_seniority[junior])
      }
    }
  } by {
    bystanders_can_swap(by_seniority[senior], by_seniority[junior], order, by_seniority, promises)

    // This is the order that would be fairer.
    spec other = AnyOrder { groups: swapped(order, by_seniority[senior], by_seniority[junior]) }
    prove is_as_fair(order, other.groups, by_seniority)  // But none is.
  }
}

spec fn swapped(order: [GroupId], a: GroupId, b: GroupId) -> [GroupId] {
  order.map(group => if group == a { b } else if group == b { a } else { group })
}

proof fn bystanders_can_swap(
  a: GroupId,
  b: GroupId,
  order: [GroupId],
  groups: [GroupId],
  promises: [Promise],
) {
  require is_valid_order(order, groups, promises), groups.has(a), groups.has(b)
  require is_unnamed(a, promises), is_unnamed(b, promises)

  spec other = swapped(order, a, b)
  claim place(other, a) == place(order, b) and place(other, b) == place(order, a)
  claim every group in groups {
    group == a or group == b or place(other, group) == place(order, group)
  }

  claim is_valid_order(other, groups, promises)
}
