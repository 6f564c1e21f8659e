// Joins the groups that can't be separated. A block is a group that follows no band, then the group
// that's directly behind it, then the one that's directly behind that, and so on.
import graph { Graph }
import ./promises { GroupId, Promise }

pub type Blocks {
  pub readonly members: List<List<GroupId>>,  // Blocks are numbered by their index here.
  numbers: Map<GroupId, Int>,
}

// The blocks come in the order that their first groups have in `groups`. Returns none if a group
// would be in no block or in two, as when two groups are promised the place behind one band.
pub fn join(groups: [GroupId], promises: [Promise]) -> Blocks? {
  direct = promises.filter(promise => promise.is_direct())
  follower_of = Map.of(direct, promise => (promise.front(), promise.rear()))
  followers = Set.of(direct.map(promise => promise.rear()))

  var members = List<List<GroupId>>(), numbers = Map<GroupId, Int>()
  for first in groups {
    if followers.has(first) { continue }

    var block = List<GroupId>(), next = some(first)
    while next is some(group) {
      if numbers.has(group) { return none }
      numbers[group] = members.size
      block.push(group)
      next = follower_of.get(group)
    }

    members.push(block)
  }

  if groups.all(group => numbers.has(group)) { Blocks { members, numbers } } else { none }
}

pub fn Blocks.number_of(self, group: GroupId) -> Int {
  @numbers.get(group) else panic("a promise only names groups of its parade")
}

// The blocks of the promise's front group and of its rear one.
pub fn Blocks.ends(self, promise: Promise) -> (Int, Int) {
  (@number_of(promise.front()), @number_of(promise.rear()))
}

// Has an edge from each block to every other that a promise puts behind it.
pub fn Blocks.precedence(self, promises: [Promise]) -> Graph {
  edges = promises.map(promise => @ends(promise))
  Graph.from_edges(@members.size, edges.filter(((front, rear)) => front != rear))
    else panic("every number is a block's")
}
