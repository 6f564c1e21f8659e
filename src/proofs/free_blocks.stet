// Why sending off free blocks one by one can always end in a valid order. A head is the blocks that
// have gone so far. Only the possible positions rest on this: lineup.stet builds from the tail.
import bitset { BitSet }
import ./agreement { leaving_keeps, others }
import ../blocks { Blocks, is_block, is_made_of, stands_together }
import ../promises {
  AnyOrder, GroupId, Promise, can_all_be_kept, has_no_repeats, honors, is_valid_order, place,
}

// It keeps every promise that it would be too late to keep further back.
pub spec fn is_valid_head(head: [GroupId], groups: [GroupId], promises: [Promise]) -> Bool {
  has_no_repeats(head)
    and (every group in head { groups.has(group) })
    and every promise in promises {
      if head.has(promise.rear()) or (promise.is_direct() and head.has(promise.front())) {
        honors(head, promise)
      }
    }
}

// Everyone who's promised a place ahead of this block is already in the head.
pub spec fn is_free(block: [GroupId], head: [GroupId], promises: [Promise]) -> Bool {
  every promise in promises {
    if block.has(promise.rear()) { block.has(promise.front()) or head.has(promise.front()) }
  }
}

// The code's test on sets of numbers says exactly whether a block is free.
pub proof fn waiting_means(
  head: [GroupId],
  placed: BitSet,
  joined: Blocks,
  waits_for: [BitSet],
  groups: [GroupId],
  promises: [Promise],
) {
  require can_all_be_kept(groups, promises), joined.divides(groups, promises)
  require joined.are_links(waits_for, :ahead, promises), is_made_of(head, placed, joined)
  claim every number, block in joined.members {
    is_free(block, head, promises) == every front: Int {
      if waits_for[number].has(front) { placed.has(front) }
    }
  }

  prove every promise in promises { groups.has(promise.front()) and groups.has(promise.rear()) }
  prove every group in groups {
    0 <= joined.number(group) < joined.members.size
      and head.has(group) == placed.has(joined.number(group))
  }
}

pub proof fn free_block_may_follow(
  head: [GroupId],
  block: [GroupId],
  groups: [GroupId],
  promises: [Promise],
) {
  require can_all_be_kept(groups, promises), is_valid_head(head, groups, promises)
  require is_block(block, promises), is_free(block, head, promises)
  require every group in block { groups.has(group) and not head.has(group) }
  claim is_valid_head(head + block, groups, promises)

  block_keeps_its_own(block, groups, promises)
}

proof fn block_keeps_its_own(block: [GroupId], groups: [GroupId], promises: [Promise]) {
  require can_all_be_kept(groups, promises), is_block(block, promises)
  claim every promise in promises {
    if block.has(promise.group_id) and block.has(promise.other_id) { honors(block, promise) }
  }

  prove every valid: AnyOrder {
    if is_valid_order(valid.groups, groups, promises) {
      every at, group in block {
        place(valid.groups, group) == place(valid.groups, block[0]) + at
      }
    }
  } by {
    stands_together(block, valid.groups, groups, promises)
  }
}

// A head that has every free block is complete. Otherwise, take the first group of a valid order
// that the head lacks: its block would be free.
pub proof fn some_block_is_free(
  head: [GroupId],
  members: [List<GroupId>],
  groups: [GroupId],
  promises: [Promise],
) {
  require can_all_be_kept(groups, promises)
  require every block in members { is_block(block, promises) }
  require every group in groups {
    any block in members { block.has(group) }
  }

  require every block in members {
    if is_free(block, head, promises) {
      every group in block { head.has(group) }
    }
  }

  claim every group in groups { head.has(group) }

  prove every valid: AnyOrder {
    if is_valid_order(valid.groups, groups, promises) {
      every group in groups { head.has(group) }
    }
  } by {
    if valid.groups.find_where(group => not head.has(group)) is some(at) {
      if members.first_where(block => block.has(valid.groups[at])) is some(block) {
        stands_together(block, valid.groups, groups, promises)
        spec start = place(valid.groups, block[0])
        prove start <= at
        prove every index, group in valid.groups {
          if start <= index < start + block.size { block[index - start] == group }
        }

        prove is_free(block, head, promises)
      }
    }
  }
}

// The groups that a head lacks can follow it as they stand in any valid order.
pub proof fn head_can_be_finished(
  head: [GroupId],
  order: [GroupId],
  groups: [GroupId],
  promises: [Promise],
) {
  require is_valid_head(head, groups, promises), is_valid_order(order, groups, promises)
  claim is_valid_order(head + others(order, head), groups, promises)

  leaving_keeps(order, head, promises)
}
