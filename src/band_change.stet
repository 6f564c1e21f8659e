// A group that changes its band takes along its request to march directly behind it.
import server/db { Tx }
import server/row_ids { Id }
import ./access { Groups, Marshal }
import ./decisions { Contradiction }
import ./groups { Group }
import ./promises { GroupId, Promise }
import ./requests { Request }
import ./verdict

// Moves the group's request, if it has one. The caller has to save the new band in the same
// transaction. If the request is a promise that couldn't be kept there, this saves nothing and
// returns why.
pub fn take_request_along(
  marshal: Marshal,
  edit tx: Tx,
  group_id: Id<Groups>,
  band_id: GroupId,
) -> Contradiction? {
  request = try requests.behind_own_band(edit tx, group_id)
  moved = behind_new_band(request, band_id)
  if moved.status is :accepted {
    entered = groups.by_seniority(edit tx, request.parade_id)
    promised = requests.accepted(edit tx, request.parade_id)
    if objection(entered, promised, moved.as_promise()) is some(why) { return why }
  }

  record(marshal, edit tx, request, moved)
  none
}

// A no was about the old band, so it doesn't go along.
fn behind_new_band(request: Request, band_id: GroupId) -> Request {
  Request {
    ..request,
    other_id: band_id,
    status: if request.status is :accepted { :accepted } else { :pending },
    refusal: none,
  }
}

// The moved promise replaces the one about the old band, so that can't stand in its way.
fn objection(entered: [Group], promised: [Promise], moved: Promise) -> Contradiction? {
  others = promised.filter(promise => promise.request_id != moved.request_id)
  match verdict.judge(entered.map(group => group.id.value), others, moved) {
    :fits(_) => none
    :conflicts_with(chain) => Contradiction {
      error: decisions.explain(entered, moved, chain),
      conflicts_with: chain,
    }
  }
}

fn record(marshal: Marshal, edit tx: Tx, request: Request, moved: Request) {
  tx.save(access.movable_requests(marshal), request, moved)
}
