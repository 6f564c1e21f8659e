// Helpers for the tests of promises.
import ./promises { GroupId, Promise }

pub fn ahead(group_id: GroupId, other_id: GroupId) -> Promise {
  Promise { request_id: 0, group_id, kind: :ahead_of, other_id }
}

pub fn behind(group_id: GroupId, band_id: GroupId) -> Promise {
  Promise { request_id: 0, group_id, kind: :directly_behind, other_id: band_id }
}
