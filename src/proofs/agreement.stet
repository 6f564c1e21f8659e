// Why only an accept and a change of band have to be judged: promises that can all be kept still
// can after any other change. The rest of an entry, or a parade, needs no lemma, since an order's
// validity only reads ids.
import ../promises {
  AnyOrder, GroupId, Promise, can_all_be_kept, has_no_repeats, honors, is_valid_order, place,
}

pub proof fn withdrawing_keeps_agreement(groups: [GroupId], promised: [Promise], left: [Promise]) {
  require can_all_be_kept(groups, promised), every promise in left { promised.has(promise) }
  claim can_all_be_kept(groups, left)
}

pub proof fn entering_keeps_agreement(groups: [GroupId], promised: [Promise], new: GroupId) {
  require can_all_be_kept(groups, promised), not groups.has(new)
  claim can_all_be_kept(groups + [new], promised)

  // The new group can march last.
  prove every valid: AnyOrder {
    if is_valid_order(valid.groups, groups, promised) { can_all_be_kept(groups + [new], promised) }
  } by {
    spec longer = AnyOrder { groups: valid.groups + [new] }
    prove every promise in promised { honors(longer.groups, promise) } by {
      joining_keeps(valid.groups, [new], promise)
    }

    prove is_valid_order(longer.groups, groups + [new], promised)
  }
}

pub proof fn dropping_out_keeps_agreement(groups: [GroupId], promised: [Promise], gone: GroupId) {
  require can_all_be_kept(groups, promised)

  spec staying = groups.filter(group => group != gone)
  spec left = promised.filter(promise => promise.group_id != gone and promise.other_id != gone)
  claim can_all_be_kept(staying, left)

  // The others can close up.
  prove every valid: AnyOrder {
    if is_valid_order(valid.groups, groups, promised) { can_all_be_kept(staying, left) }
  } by {
    leaving_keeps(valid.groups, [gone], promised)
    spec shorter = AnyOrder { groups: others(valid.groups, [gone]) }
    prove is_valid_order(shorter.groups, staying, left)
  }
}

// ## When groups join or leave an order

pub proof fn joining_keeps(order: [GroupId], rest: [GroupId], promise: Promise) {
  require every group in rest { not order.has(group) }
  claim if honors(order, promise) or honors(rest, promise) { honors(order + rest, promise) }
  claim if promise.kind is :ahead_of
      and order.has(promise.group_id)
      and rest.has(promise.other_id) {
    honors(order + rest, promise)
  }
}

// The order without some of its groups.
pub spec fn others(order: [GroupId], gone: [GroupId]) -> [GroupId] {
  order.filter(group => not gone.has(group))
}

// When some groups leave an order, it still keeps the promises among the others.
pub proof fn leaving_keeps(order: [GroupId], gone: [GroupId], promises: [Promise]) {
  require has_no_repeats(order)
  claim has_no_repeats(others(order, gone))
  claim every promise in promises {
    if honors(order, promise)
        and not gone.has(promise.group_id)
        and not gone.has(promise.other_id) {
      honors(others(order, gone), promise)
    }
  } by {
    spec front = place(order, promise.front())
    spec rear = place(order, promise.rear())
    moves_up(order, gone, front)
    moves_up(order, gone, rear)
  }
}

proof fn moves_up(order: [GroupId], gone: [GroupId], at: Int) {
  require has_no_repeats(order), 0 <= at < order.size, not gone.has(order[at])
  claim others(order, gone)
    == others(order[..at], gone) + [order[at]] + others(order[at + 1..], gone)
  claim place(others(order, gone), order[at]) == others(order[..at], gone).size
}
