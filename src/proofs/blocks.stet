// Why `join` finds the blocks whenever the promises can all be kept.
part of blocks

spec fn is_one_to_one(follower_of: Map<GroupId, GroupId>) -> Bool {
  every band, follower in follower_of {
    every other_band, other_follower in follower_of {
      follower != other_follower or band == other_band
    }
  }
}

spec fn lists_ties(
  follower_of: Map<GroupId, GroupId>,
  followers: Set<GroupId>,
  promises: [Promise],
) -> Bool {
  (every band, follower in follower_of { is_tied(band, follower, promises) })
    and every promise in promises {
      if promise.kind is :directly_behind {
        follower_of.get(promise.other_id) == promise.group_id and followers.has(promise.group_id)
      }
    }
}

spec fn is_whole_line(block: [GroupId], follower_of: Map<GroupId, GroupId>) -> Bool {
  block.size > 0
    and has_no_repeats(block)
    and not follower_of.has(block[block.size - 1])
    and every at in 1..block.size { follower_of.get(block[at - 1]) == block[at] }
}

proof fn ties_are_one_to_one(groups: [GroupId], promises: [Promise]) {
  claim if can_all_be_kept(groups, promises) {
    has_no_repeats(groups) and every a in promises {
      groups.has(a.group_id) and groups.has(a.other_id) and every b in promises {
        if a.kind is :directly_behind and b.kind is :directly_behind {
          (a.group_id == b.group_id) == (a.other_id == b.other_id)
        }
      }
    }
  }
}

proof fn followed_to_its_end(
  block: [GroupId],
  follower_of: Map<GroupId, GroupId>,
  followers: Set<GroupId>,
  promises: [Promise],
) {
  require lists_ties(follower_of, followers, promises), is_one_to_one(follower_of)
  require is_whole_line(block, follower_of), not followers.has(block[0])
  claim is_block(block, promises)
}

proof fn blocks_are_apart(block: [GroupId], other: [GroupId], promises: [Promise]) {
  require is_block(block, promises), is_block(other, promises), not other.has(block[0])
  claim every group in block { not other.has(group) }
}

// The first that's left over in a valid order would follow a band whose block doesn't have it.
proof fn no_group_is_left_over(members: [List<GroupId>], groups: [GroupId], promises: [Promise]) {
  require can_all_be_kept(groups, promises), every block in members { is_block(block, promises) }
  require every group in groups {
    (any block in members { block.has(group) }) or any promise in promises {
      promise.kind is :directly_behind and promise.group_id == group
    }
  }

  claim every group in groups {
    any block in members { block.has(group) }
  }

  prove every valid: AnyOrder {
    if is_valid_order(valid.groups, groups, promises) {
      every group in groups {
        any block in members { block.has(group) }
      }
    }
  } by {
    if valid.groups.find_where(group => not members.any(block => block.has(group))) is some(at) {
      if promises.first_where(
        promise => promise.kind is :directly_behind and promise.group_id == valid.groups[at]
      ) is some(tie) {
        prove honors(valid.groups, tie)
      }
    }
  }
}

// A block stands in one piece in every valid order.
pub proof fn stands_together(
  block: [GroupId],
  order: [GroupId],
  groups: [GroupId],
  promises: [Promise],
) {
  require is_block(block, promises), is_valid_order(order, groups, promises)
  claim every at, group in block { place(order, group) == place(order, block[0]) + at }

  prove every at in 1..block.size { place(order, block[at]) == place(order, block[at - 1]) + 1 }
}
