// What an accepted request promises, and what it means for a marching order to keep it.
import json { Json }
import sql { Row }

pub type GroupId = Int

pub table RequestKind | words: Str {
  ahead_of            | "ahead of"
  directly_behind     | "directly behind"
}

pub RequestKind is Json
pub RequestKind is Row

// The group that asked marches `ahead_of` the other, or `directly_behind` it.
pub data Promise is Json, Row {
  request_id: Int,
  group_id: GroupId,
  kind: RequestKind,
  other_id: GroupId,
}

pub fn Promise.is_direct(self) -> Bool { @kind is :directly_behind }

// Whichever of its two groups has to come first.
pub fn Promise.front(self) -> GroupId {
  if @is_direct() { @other_id } else { @group_id }
}

pub fn Promise.rear(self) -> GroupId {
  if @is_direct() { @group_id } else { @other_id }
}

// An order lists its groups from the head of the parade to its tail.
pub spec fn honors(order: [GroupId], promise: Promise) -> Bool {
  asker = order.find_where(id => id == promise.group_id) else return false
  other = order.find_where(id => id == promise.other_id) else return false
  match promise.kind {
    :ahead_of => asker < other
    :directly_behind => asker == other + 1
  }
}

// A group's index in the order, or -1 if it isn't there.
pub spec fn place(order: [GroupId], group: GroupId) -> Int {
  order.find_where(id => id == group) else -1
}

pub spec fn honors_all(order: [GroupId], promises: [Promise]) -> Bool {
  every promise in promises { honors(order, promise) }
}

pub spec fn has_each_once(order: [GroupId], groups: [GroupId]) -> Bool {
  order.size == groups.size
    and (every group in groups { order.count_of(group) == 1 })
    and every group in order { groups.count_of(group) == 1 }
}

pub spec fn has_no_repeats(groups: [GroupId]) -> Bool { groups.all_distinct(id => id) }

pub spec fn is_valid_order(order: [GroupId], groups: [GroupId], promises: [Promise]) -> Bool {
  has_no_repeats(groups)
    and has_no_repeats(order)
    and (every group in groups { order.has(group) })
    and (every group in order { groups.has(group) })
    and honors_all(order, promises)
}

// An order of any length, where a List's has a limit.
pub spec data AnyOrder { groups: List<GroupId> }

pub spec fn can_all_be_kept(groups: [GroupId], promises: [Promise]) -> Bool {
  any order: AnyOrder { is_valid_order(order.groups, groups, promises) }
}

// Checks that the order has each of the groups once, and keeps every promise.
pub fn is_marching_order(order: [GroupId], groups: [GroupId], promises: [Promise]) -> Bool {
  claim result == (has_each_once(order, groups) and honors_all(order, promises))
  claim result == is_valid_order(order, groups, promises) by { each_once_means(order, groups) }

  order.size == groups.size
    and groups.all(group => order.count(id => id == group) == 1)
    and order.all(group => groups.count(id => id == group) == 1)
    and promises.all(promise => keeps(order, promise))
}

pub fn keeps(order: [GroupId], promise: Promise) -> Bool {
  claim result == honors(order, promise)

  front = order.find(promise.front()) else return false
  rear = order.find(promise.rear()) else return false
  if promise.is_direct() { rear - front == 1 } else { front < rear }
}

pub proof fn each_once_means(order: [GroupId], groups: [GroupId]) {
  claim has_each_once(order, groups) == is_valid_order(order, groups, [])

  no_repeats_means(order)
  if is_valid_order(order, groups, []) {
    pigeonhole(order, id => id, groups)
    pigeonhole(groups, id => id, order)
  }
}

proof fn no_repeats_means(groups: [GroupId]) {
  claim has_no_repeats(groups) == every group in groups { groups.count_of(group) == 1 }

  prove every at, group in groups {
    (groups.count_of(group) == 1)
      == (not groups[..at].has(group) and not groups[at + 1..].has(group))
  }
}
