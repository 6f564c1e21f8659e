// A slow model, which tries every order of a few groups. It uses none of the program's logic.
import random
import ./promises { GroupId, Promise, RequestKind }

pub fn ahead(group_id: GroupId, other_id: GroupId) -> Promise {
  Promise { request_id: 0, group_id, kind: :ahead_of, other_id }
}

pub fn behind(group_id: GroupId, band_id: GroupId) -> Promise {
  Promise { request_id: 0, group_id, kind: :directly_behind, other_id: band_id }
}

// Most senior first. The ids are out of order, so that nothing can rely on theirs.
pub const six_groups: List<GroupId> = [40, 10, 60, 30, 20, 50]

pub type GroupIndex = Int where 0 <= it < 6
pub data Wish { group: GroupIndex, kind: RequestKind, other: GroupIndex }

pub fn random_wishes(edit rng: random.Rng, count: Size) -> List<Wish> {
  List.filled_by(count, _ => Wish {
    group: rng.below(6),
    kind: if rng.below(3) == 0 { :directly_behind } else { :ahead_of },
    other: rng.below(6),
  })
}

// Numbers the wishes, and leaves out any about a group and itself, which the server refuses.
pub fn as_promises(wishes: [Wish]) -> List<Promise> {
  var numbered = List<Promise>()
  for request_id, wish in wishes {
    (group_id, other_id) = (six_groups[wish.group], six_groups[wish.other])
    if group_id == other_id { continue }
    numbered.push(Promise { request_id, group_id, kind: wish.kind, other_id })
  }

  numbered
}

pub fn all_orders(groups: [GroupId]) -> List<List<GroupId>> {
  if groups.is_empty() { return [[]] }

  var orders = List<List<GroupId>>()
  for first in groups {
    for rest in all_orders(groups.filter(group => group != first)) { orders.push([first] + rest) }
  }

  orders
}

pub fn is_kept(order: [GroupId], promise: Promise) -> Bool {
  at = order.find(promise.group_id) else return false
  match promise.kind {
    :ahead_of => order[at + 1..].has(promise.other_id)
    :directly_behind => order[..at].last() == promise.other_id
  }
}

pub fn valid_orders(groups: [GroupId], promised: [Promise]) -> List<List<GroupId>> {
  all_orders(groups).filter(order => promised.all(promise => is_kept(order, promise)))
}

// Keeps the orders that have the most senior group furthest forward, then those of them that have
// the second furthest forward, and so on. That leaves one, unless there were none.
pub fn most_senior(orders: [List<GroupId>], by_seniority: [GroupId]) -> List<GroupId>? {
  var left = copy orders
  for group in by_seniority {
    earliest = left.filter_map(order => order.find(group)).min()
    left.retain(order => order.find(group) == earliest)
  }

  expect left.size == min(orders.size, 1)
  left.pop()
}
