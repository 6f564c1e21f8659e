// A group that changes its band takes along its request to march directly behind it.
import sql
import server/db { Tx }
import server/row_ids { Id }
import ./access { Groups, Marshal, Requests }
import ./contradiction { cannot_all_be_kept }
import ./groups { Group }
import ./objections { Contradiction }
import ./promises { GroupId, Promise, can_all_be_kept }
import ./requests { Request }

// Whether some order keeps the moved promise and those of all the other requests.
pub spec fn can_be_kept(moved: Promise, entered: [Group], promised: [Promise]) -> Bool {
  others = promised.filter(promise => promise.request_id != moved.request_id)
  can_all_be_kept(groups.ids(entered), others + [moved])
}

// The chain can't use the promise about the old band.
spec fn is_ruled_out(moved: Promise, chain: [Promise], promised: [Promise]) -> Bool {
  cannot_all_be_kept(chain + [moved])
    and every link in chain { promised.has(link) and link.request_id != moved.request_id }
}

// Moves the group's request, if it has one. The caller has to save the new band in the same
// transaction. If the request is a promise that couldn't be kept there, this saves nothing and
// returns why.
pub fn take_request_along(
  marshal: Marshal,
  edit tx: Tx,
  group_id: Id<Groups>,
  band_id: GroupId,
) -> Contradiction? {
  // The group's request is saved behind the new band, unless there's none or the answer is no.
  claim before record(_, _, _, saved) { saved.other_id == band_id }
  claim if succeeds {
    any requests.behind_own_band(_, sought) returned found {
      sought == group_id and (record returned _) == (found is not none and result is none)
    }
  }

  // It only says no to a promise that can't be kept there, and names accepted ones that rule it
  // out.
  claim if succeeds and result is some(why) {
    any requests.behind_own_band(_, _) returned found {
      found is some(refused)
        and refused.status is :accepted
        and any requests.accepted(_, parade) returned all_promised {
          parade == refused.parade_id
            and is_ruled_out(
              Promise { ..refused.as_promise(), other_id: band_id },
              why.conflicts_with,
              all_promised,
            )
        }
    }
  }

  request = try requests.behind_own_band(edit tx, group_id)
  moved = behind_new_band(request, band_id)
  if moved.status is :accepted {
    entered = groups.by_seniority(edit tx, request.parade_id)
    promised = requests.accepted(edit tx, request.parade_id)

    // The moved promise replaces the one about the old band, so that can't stand in its way.
    others = promised.filter(promise => promise.request_id != request.id.value)
    if objections.to_wish(entered, others, moved.as_promise()) is some(why) { return why }
  }

  record(marshal, edit tx, request, moved)
  none
}

// A no was about the old band, so it doesn't go along.
fn behind_new_band(request: Request, band_id: GroupId) -> Request {
  Request {
    ..request,
    other_id: band_id,
    status: if request.status is :accepted { :accepted } else { :pending },
    refusal: none,
  }
}

fn record(marshal: Marshal, edit tx: Tx, request: Request, moved: Request) {
  // What's handed to the database is the move that the other claims are about.
  claim if succeeds {
    any Tx.save<Requests, sql.Everyone, Request>(_, _, was, now) returned _ {
      was == request and now == moved
    }
  }

  tx.save(access.movable_requests(marshal), request, moved)
}
