// A slow model, which tries every order of a few groups. It uses none of the program's logic.
import random
import ./promises { GroupId, Promise, RequestKind }

pub fn ahead(group_id: GroupId, other_id: GroupId) -> Promise {
  Promise { request_id: 0, group_id, kind: :ahead_of, other_id }
}

pub fn behind(group_id: GroupId, band_id: GroupId) -> Promise {
  Promise { request_id: 0, group_id, kind: :directly_behind, other_id: band_id }
}

// Most senior first. The ids are out of order, so that nothing can rely on theirs.
pub const six_groups: List<GroupId> = [40, 10, 60, 30, 20, 50]

pub type GroupIndex = Int where 0 <= it < 6
pub data Wish { group: GroupIndex, kind: RequestKind, other: GroupIndex }

pub fn random_wishes(edit rng: random.Rng, count: Size) -> List<Wish> {
  List.filled_by(count, _ => Wish {
    group: rng.below(6),
    kind: if rng.below(3) == 0 { :directly_behind } else { :ahead_of },
    other: rng.below(6),
  })
}

// Numbers the wishes, and leaves out any about a group and itself, which the server refuses.
pub fn as_promises(wishes: [Wish]) -> List<Promise> {
  var numbered = List<Promise>()
  for request_id, wish in wishes {
    (group_id, other_id) = (six_groups[wish.group], six_groups[wish.other])
    if group_id == other_id { continue }
    numbered.push(Promise { request_id, group_id, kind: wish.kind, other_id })
  }

  numbered
}

pub fn all_orders(groups: [GroupId]) -> List<List<GroupId>> {
  if groups.is_empty() { return [[]] }

  var orders = List<List<GroupId>>()
  for first in groups {
    for rest in all_orders(groups.filter(group => group != first)) { orders.push([first] + rest) }
  }

  orders
}

pub fn is_kept(order: [GroupId], promise: Promise) -> Bool {
  at = order.find(promise.group_id) else return false
  match promise.kind {
    :ahead_of => order[at + 1..].has(promise.other_id)
    :directly_behind => order[..at].last() == promise.other_id
  }
}

pub fn valid_orders(groups: [GroupId], promised: [Promise]) -> List<List<GroupId>> {
  all_orders(groups).filter(order => promised.all(promise => is_kept(order, promise)))
}

// The order that seniority prefers, if there's any.
pub fn most_senior(
  orders: [List<GroupId>],
  by_seniority: [GroupId],
  promised: [Promise],
) -> List<GroupId>? {
  ranks = Map.of(by_seniority, group => (group, block_rank(group, by_seniority, promised)))
  orders.min_by(order => order.map(group => ranks[group]))
}

// The rank of the most senior group that this one is tied to, counting itself.
fn block_rank(group: GroupId, by_seniority: [GroupId], promised: [Promise]) -> Int {
  var tied = Set.of([group])
  for _ in by_seniority {
    for promise in promised {
      pair = [promise.group_id, promise.other_id]
      if promise.kind == :directly_behind and pair.any(id => tied.has(id)) { tied.extend(pair) }
    }
  }

  by_seniority.find_where(id => tied.has(id)) else panic("it's one of them")
}
