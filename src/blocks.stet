// Joins the groups that can't be separated. A block is a group that follows no band, then the group
// that's directly behind it, then the one that's directly behind that, and so on.
import bitset { BitSet }
import ./promises {
  AnyOrder, GroupId, Promise, can_all_be_kept, has_no_repeats, honors, is_valid_order, place,
}

part proofs/blocks

// Each of its groups is promised the place directly behind the last, and no such promise ties one
// of them to a group outside it.
pub spec fn is_block(block: [GroupId], promises: [Promise]) -> Bool {
  block.size > 0
    and has_no_repeats(block)
    and is_chain(block, promises)
    and every promise in promises {
      if promise.kind is :directly_behind {
        block.has(promise.group_id) == block.has(promise.other_id)
      }
    }
}

spec fn is_chain(block: [GroupId], promises: [Promise]) -> Bool {
  every at in 1..block.size { is_tied(block[at - 1], block[at], promises) }
}

pub spec fn is_tied(band: GroupId, follower: GroupId, promises: [Promise]) -> Bool {
  any promise in promises {
    promise.kind is :directly_behind and promise.group_id == follower and promise.other_id == band
  }
}

pub type Blocks {
  pub readonly members: List<List<GroupId>>,  // Blocks are numbered by their index here.
  numbers: Map<GroupId, Int>,
}
  claim is_index_of(@numbers, @members)

spec fn is_index_of(numbers: Map<GroupId, Int>, members: [List<GroupId>]) -> Bool {
  (every number, block in members {
    every group in block { numbers.get(group) == number }
  })
    and every group, number in numbers { 0 <= number < members.size and members[number].has(group) }
}

// They're all blocks, and have these groups and no others.
pub spec fn Blocks.divides(self, groups: [GroupId], promises: [Promise]) -> Bool {
  (every block in @members { is_block(block, promises) })
    and (every group in groups { @numbers.has(group) })
    and every group, _ in @numbers { groups.has(group) }
}

// The piece has the groups of just those blocks whose numbers are in `placed`.
pub spec fn is_made_of(piece: [GroupId], placed: BitSet, joined: Blocks) -> Bool {
  every number, block in joined.members {
    every group in block { piece.has(group) == placed.has(number) }
  }
}

// The blocks come in the order that their first groups have in `groups`. Returns none if a group
// would be in no block or in two, as when two groups are promised the place behind one band.
pub fn join(groups: [GroupId], promises: [Promise]) -> Blocks? {
  claim if can_all_be_kept(groups, promises) {
    result is some(joined) and joined.divides(groups, promises)
  }

  direct = promises.filter(promise => promise.is_direct())
  follower_of = Map.of(direct, promise => (promise.front(), promise.rear()))
  followers = Set.of(direct.map(promise => promise.rear()))

  spec agree = can_all_be_kept(groups, promises)
  proof ties_are_one_to_one(groups, promises)
  prove if agree { lists_ties(follower_of, followers, promises) }
  prove if agree { is_one_to_one(follower_of) }
  prove if agree {
    every _, follower in follower_of { groups.has(follower) and followers.has(follower) }
  }

  var members = List<List<GroupId>>(), numbers = Map<GroupId, Int>()
  for at, first in groups {
    invariant is_index_of(numbers, members)
    invariant if agree {
      every block in members { is_block(block, promises) }
    }

    invariant if agree {
      every group, _ in numbers {
        groups.has(group) and (followers.has(group) or groups[..at].has(group))
      }
    }

    invariant every group in groups[..at] { followers.has(group) or numbers.has(group) }

    if followers.has(first) { continue }

    block = try follow(first, follower_of)
    prove if agree { is_block(block, promises) } by {
      followed_to_its_end(block, follower_of, followers, promises)
    }

    prove if agree { not numbers.has(first) }
    prove if agree {
      every other in members {
        every group in block { not other.has(group) }
      }
    } by {
      prove every other in members {
        every group in block { not other.has(group) }
      } by {
        blocks_are_apart(block, other, promises)
      }
    }

    if block.any(group => numbers.has(group)) { return none }

    spec before = numbers
    for done, group in block {
      invariant every id: GroupId {
        numbers.get(id)
          == if block[..done].has(id) { some(Int(members.size)) } else { before.get(id) }
      }

      numbers[group] = members.size
    }

    members.push(block)
  }

  prove if agree {
    every group in groups {
      any block in members { block.has(group) }
    }
  } by {
    no_group_is_left_over(members, groups, promises)
  }

  if groups.all(group => numbers.has(group)) { Blocks { members, numbers } } else { none }
}

// Returns none if the followers go round in a circle.
fn follow(first: GroupId, follower_of: Map<GroupId, GroupId>) -> List<GroupId>? {
  claim if result is some(block) { is_whole_line(block, follower_of) and block[0] == first }
  claim if is_one_to_one(follower_of) and (every _, follower in follower_of { follower != first }) {
    result is not none
  }

  var block: List<GroupId> = [first]
  while follower_of.get(block[block.size - 1]) is some(next) {
    invariant block.size > 0 and block[0] == first and has_no_repeats(block)
    invariant every at in 1..block.size { follower_of.get(block[at - 1]) == block[at] }

    if block.has(next) { return none }
    block.push(next)
  }

  block
}

pub fn Blocks.number_of(self, group: GroupId) -> Int {
  @numbers.get(group) else panic("a promise only names groups of its parade")
}

// The blocks of the promise's front group and of its rear one.
pub fn Blocks.ends(self, promise: Promise) -> (Int, Int) {
  (@number_of(promise.front()), @number_of(promise.rear()))
}

pub type Side = ahead | behind

// For each block, the others that a promise puts on that side of it.
pub fn Blocks.links(self, side: Side, promises: [Promise]) -> List<BitSet> {
  claim @are_links(result, side, promises)

  var links = List.filled_by(@members.size, _ => BitSet.new())
  for at, promise in promises {
    invariant @are_links(links, side, promises[..at])

    (front, rear) = @ends(promise)
    (own, other) = if side is :ahead { (rear, front) } else { (front, rear) }
    if own != other { links[own].add(other) }
  }

  links
}

pub spec fn Blocks.number(self, group: GroupId) -> Int { @numbers.get(group) else -1 }

pub spec fn Blocks.are_links(self, links: [BitSet], side: Side, promises: [Promise]) -> Bool {
  links.size == @members.size and every own in 0..links.size {
    every other: Int {
      links[own].has(other) == match side {
        :ahead => @is_promised_ahead(other, own, promises)
        :behind => @is_promised_ahead(own, other, promises)
      }
    }
  }
}

spec fn Blocks.is_promised_ahead(self, front: Int, rear: Int, promises: [Promise]) -> Bool {
  front != rear and any promise in promises {
    @number(promise.front()) == front and @number(promise.rear()) == rear
  }
}
