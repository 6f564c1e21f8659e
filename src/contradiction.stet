// Recognizes a chain of promises that no marching order can keep, however many other groups it has.
import ./promises { GroupId, Promise, honors, honors_all, place }

pub spec fn cannot_all_be_kept(chain: [Promise]) -> Bool {
  every order: List<GroupId> { not honors_all(order, chain) }
}

// The chain has to be two promises that compete for a place, or a circle in which each promise
// shares a group with the next.
pub fn is_contradiction(chain: [Promise]) -> Bool {
  claim if result { cannot_all_be_kept(chain) }

  if chain.size == 2 and compete(chain[0], chain[1]) { return true }
  for start in 0..chain.size {
    for turn in start + 1..chain.size {
      if is_circle(chain, start, turn) { return true }
    }
  }

  false
}

// Whether two groups want the place behind one band, or one group wants to follow two bands.
pub fn compete(a: Promise, b: Promise) -> Bool {
  a.is_direct() and b.is_direct() and (a.group_id == b.group_id) != (a.other_id == b.other_id)
}

// Whether one part of the chain puts a group ahead of another, and the rest puts it behind.
fn is_circle(chain: [Promise], start: Size, turn: Size) -> Bool {
  require start < turn < chain.size
  claim if result { cannot_all_be_kept(chain) }

  (one, other) = (chain[start].front(), chain[turn].front())
  forces_ahead(one, other, chain[start..turn])
    and forces_ahead(other, one, chain[turn..] + chain[..start])
}

spec fn is_ahead_whenever_kept(first: GroupId, last: GroupId, path: [Promise]) -> Bool {
  every order: List<GroupId> {
    if honors_all(order, path) { 0 <= place(order, first) < place(order, last) }
  }
}

// Follows the path from `first`, and says whether it shows that `last` has to march behind that.
// A step usually goes toward the tail. But it may also go from a group to the band that it's
// directly behind, since whoever else is ahead of that group has to be ahead of the band too.
fn forces_ahead(first: GroupId, last: GroupId, path: [Promise]) -> Bool {
  claim if result { is_ahead_whenever_kept(first, last, path) }

  var reached = first
  for promise in path {
    invariant reached == first or is_ahead_whenever_kept(first, reached, path)

    if promise.front() == reached {
      reached = promise.rear()
    } else if promise.is_direct() and promise.rear() == reached and reached != first {
      reached = promise.front()
    } else {
      return false
    }
  }

  reached == last and last != first
}
