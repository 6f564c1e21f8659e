// Why only an accept and a change of band have to be judged: promises that can all be kept still
// can after any other change. The rest of an entry, or a parade, needs no lemma, since an order's
// validity only reads ids.
import ./heads
import ./promises { AnyOrder, GroupId, Promise, can_all_be_kept, honors, is_valid_order }

pub proof fn withdrawing_keeps_agreement(groups: [GroupId], promised: [Promise], left: [Promise]) {
  require can_all_be_kept(groups, promised), every promise in left { promised.has(promise) }
  claim can_all_be_kept(groups, left)
}

pub proof fn entering_keeps_agreement(groups: [GroupId], promised: [Promise], new: GroupId) {
  require can_all_be_kept(groups, promised), not groups.has(new)
  claim can_all_be_kept(groups + [new], promised)

  // The new group can march last.
  prove every valid: AnyOrder {
    if is_valid_order(valid.groups, groups, promised) { can_all_be_kept(groups + [new], promised) }
  } by {
    spec longer = AnyOrder { groups: valid.groups + [new] }
    prove every promise in promised { honors(longer.groups, promise) } by {
      heads.joining_keeps(valid.groups, [new], promise)
    }

    prove is_valid_order(longer.groups, groups + [new], promised)
  }
}

pub proof fn dropping_out_keeps_agreement(groups: [GroupId], promised: [Promise], gone: GroupId) {
  require can_all_be_kept(groups, promised)

  spec staying = groups.filter(group => group != gone)
  spec left = promised.filter(promise => promise.group_id != gone and promise.other_id != gone)
  claim can_all_be_kept(staying, left)

  // The others can close up.
  prove every valid: AnyOrder {
    if is_valid_order(valid.groups, groups, promised) { can_all_be_kept(staying, left) }
  } by {
    heads.leaving_keeps(valid.groups, [gone], promised)
    spec shorter = AnyOrder { groups: heads.others(valid.groups, [gone]) }
    prove is_valid_order(shorter.groups, staying, left)
  }
}
