// Why always taking the most senior free block follows seniority.
part of lineup

// Seniority holds among the blocks that have gone, and between them and those that are left.
spec fn is_fair_so_far(
  pieces: [List<GroupId>],
  members: [List<GroupId>],
  by_seniority: [GroupId],
  promises: [Promise],
) -> Bool {
  follows_seniority(pieces, by_seniority, promises) and every left in members {
    if is_left_out(left, pieces.flat_map(block => block)) {
      every at in 0..pieces.size { may_pass(pieces, at, left, by_seniority, promises) }
    }
  }
}

spec fn is_left_out(block: [GroupId], head: [GroupId]) -> Bool {
  every group in block { not head.has(group) }
}

spec fn is_best_free(
  best: [GroupId],
  head: [GroupId],
  members: [List<GroupId>],
  by_seniority: [GroupId],
  promises: [Promise],
) -> Bool {
  members.has(best)
    and is_left_out(best, head)
    and is_free(best, head, promises)
    and every other in members {
      if other != best and is_left_out(other, head) and is_free(other, head, promises) {
        rank(best, by_seniority) < rank(other, by_seniority)
      }
    }
}

// A block's rank is where its number is first listed.
proof fn ranks_are_listed(
  ranked: [Int],
  joined: Blocks,
  by_seniority: [GroupId],
  promises: [Promise],
) {
  require joined.divides(by_seniority, promises), ranked.size == by_seniority.size
  require every at, group in by_seniority { ranked[at] == joined.number(group) }
  claim every number, block in joined.members {
    rank(block, by_seniority) < ranked.size
      and ranked[rank(block, by_seniority)] == number
      and every at in 0..rank(block, by_seniority) { ranked[at] != number }
  }
}

proof fn best_is_fair(
  pieces: [List<GroupId>],
  best: List<GroupId>,
  members: [List<GroupId>],
  by_seniority: [GroupId],
  promises: [Promise],
) {
  require is_fair_so_far(pieces, members, by_seniority, promises), best.size > 0
  require is_best_free(best, pieces.flat_map(block => block), members, by_seniority, promises)
  claim is_fair_so_far(pieces + [best], members, by_seniority, promises)

  spec longer = pieces + [best]
  prove longer.flat_map(block => block) == pieces.flat_map(block => block) + best
  prove every at in 0..=pieces.size { longer[..at] == pieces[..at] }
  prove every at in 0..pieces.size { may_pass(pieces, at, best, by_seniority, promises) }
  prove follows_seniority(longer, by_seniority, promises)
}

proof fn seniority_spares_bystanders(
  pieces: [List<GroupId>],
  order: [GroupId],
  by_seniority: [GroupId],
  promises: [Promise],
) {
  require is_valid_order(order, by_seniority, promises), are_blocks_of(pieces, order, promises)
  require follows_seniority(pieces, by_seniority, promises)
  claim spares_bystanders(order, by_seniority, promises)

  prove every junior in 0..by_seniority.size {
    every senior in 0..junior {
      if is_unnamed(by_seniority[senior], promises) and is_unnamed(by_seniority[junior], promises) {
        place(order, by_seniority[senior]) < place(order, by_seniority[junior])
      }
    }
  } by {
    bystander_is_a_block(senior, pieces, order, by_seniority, promises)
    spec early = piece_with(pieces, by_seniority[senior])
    spec late = piece_with(pieces, by_seniority[junior])
    prove not may_pass(pieces, late, pieces[early], by_seniority, promises)
  }
}

spec fn piece_with(pieces: [List<GroupId>], group: GroupId) -> Int {
  pieces.find_where(block => block.has(group)) else -1
}

proof fn bystander_is_a_block(
  seniors: Int,
  pieces: [List<GroupId>],
  order: [GroupId],
  by_seniority: [GroupId],
  promises: [Promise],
) {
  require is_valid_order(order, by_seniority, promises), are_blocks_of(pieces, order, promises)
  require 0 <= seniors < by_seniority.size, is_unnamed(by_seniority[seniors], promises)

  spec group = by_seniority[seniors]
  spec at = piece_with(pieces, group)
  claim 0 <= at < pieces.size
    and pieces[at] == [group]
    and rank(pieces[at], by_seniority) == seniors
    and place(order, group) == pieces[..at].flat_map(block => block).size

  prove if pieces[at].size > 1 { blocks.is_tied(pieces[at][0], pieces[at][1], promises) }
}
