// Decides whether one more promise can be made, and if not, finds the chain that it conflicts with.
import graph { Graph }
import ./blocks
import ./contradiction { cannot_all_be_kept, compete, is_contradiction }
import ./lineup
import ./promises { GroupId, Promise, can_all_be_kept, has_each_once, honors_all }

// Each answer comes with its evidence: an order that keeps every promise, or the accepted promises
// that rule the wish out, from one end of their chain to the other.
pub type Verdict = fits(List<GroupId>) | conflicts_with(List<Promise>)

// The accepted promises have to agree with each other, as they do if each was judged in its turn.
pub fn judge(groups: [GroupId], accepted: [Promise], wish: Promise) -> Verdict {
  claim (result is :fits(_)) == can_all_be_kept(groups, accepted + [wish])
  claim if result is :fits(order) {
    has_each_once(order, groups) and honors_all(order, accepted + [wish])
  }

  claim if result is :conflicts_with(chain) {
    cannot_all_be_kept(chain + [wish]) and every link in chain { accepted.has(link) }
  }

  if lineup.line_up(groups, accepted + [wish]) is some(lined) { return :fits(lined.order) }

  chain = find_chain(groups, accepted, wish)
  if not is_contradiction(chain + [wish]) or not chain.all(link => accepted.has(link)) {
    panic("the chain that was found doesn't rule the wish out")
  }

  :conflicts_with(chain)
}

// There are three ways for a wish not to fit.
fn find_chain(groups: [GroupId], accepted: [Promise], wish: Promise) -> List<Promise> {
  // It wants a place that's taken.
  if accepted.first_where(promise => compete(promise, wish)) is some(rival) { return [rival] }

  // Its two groups already have to march the other way round.
  if shortest_chain(groups, accepted, wish.rear(), wish.front()) is some(chain) { return chain }

  // It would join two blocks, and a third has to march between them. A promise that leads straight
  // from the one to the other would still be kept, so the chain mustn't use it.
  joined = blocks.join(groups, accepted) else panic("the accepted promises agree")
  detours = accepted.filter(promise => joined.ends(promise) != joined.ends(wish))
  shortest_chain(groups, detours, wish.front(), wish.rear())
    else panic("a wish that doesn't fit has a chain")
}

// A step leads toward the tail of the parade, or from a group to the band directly ahead of it.
fn shortest_chain(
  groups: [GroupId],
  promised: [Promise],
  from: GroupId,
  to: GroupId,
) -> List<Promise>? {
  var node_of = Map<GroupId, Int>()
  for node, group in groups { node_of[group] = node }

  var steps = Map<(Int, Int), Promise>()
  for promise in promised {
    (front, rear) = (node_of[promise.front()], node_of[promise.rear()])
    if promise.is_direct() {
      steps[(front, rear)] = promise
      steps[(rear, front)] = promise
    } else {
      _ = steps.get_or_insert((front, rear), promise)
    }
  }

  network = Graph.from_edges(groups.size, steps.keys()) else panic("every node is a group's")
  path = try network.shortest_path(node_of[from], node => node == node_of[to])
  List.filled_by(path.size - 1, at => steps[(path[at], path[at + 1])])
}
