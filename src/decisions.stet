// A marshal accepts or declines the requests, one by one.
import error
import json { Json }
import sql
import server/db { Tx }
import server/http
import server/row_ids { Id }
import server/verbs { Verbs }
import ./access { Login, Marshal, Requests }
import ./contradiction { cannot_all_be_kept }
import ./groups { Group }
import ./objections { Answer, Contradiction }
import ./promises { Promise, can_all_be_kept }
import ./requests { Refusal, Request, Status }

pub fn add_routes(edit router: http.Router<Login>) {
  // A full parade can have over 100,000 promises to go through.
  router.with(http.Options { cpu: 2s }, slow => {
    slow.change_then("POST /requests/:id/accept", accept, show_answer)
  })

  router.change("POST /requests/:id/decline", decline)
}

// An accepted request can be kept with all the others. A refused one can't, and its refusal names
// accepted ones that rule it out.
pub spec fn is_justified(
  request: Request,
  status: Status,
  refusal: Refusal?,
  entered: [Group],
  promised: [Promise],
) -> Bool {
  wish = Promise {
    request_id: request.id.value,
    group_id: request.group_id,
    kind: request.kind,
    other_id: request.other_id,
  }

  if can_all_be_kept(groups.ids(entered), promised + [wish]) { return status is :accepted }

  status is :refused
    and refusal is some(why)
    and cannot_all_be_kept(why.conflicts_with + [wish])
    and every link in why.conflicts_with { promised.has(link) }
}

// The transaction is serializable, so of two requests that contradict each other and are accepted
// at once, one is run again and then sees the other. A refused or declined request is judged
// afresh.
fn accept(
  marshal: Marshal,
  edit tx: Tx,
  id: Id<Requests>,
) -> http.Noted<db.NoNote, Answer<Request, Contradiction>> {
  // Unless it's accepted already, it gets one decision, and main.stet claims that this is right.
  claim record.calls.size <= 1
  claim before record(_, _, _, status, _) { status is :accepted | :refused }
  claim if succeeds {
    any requests.find(_, sought) returned found {
      sought == id and (found.status is :accepted or record(request: found) returned _)
    }
  }

  // The marshal is told yes exactly if it's promised.
  claim if succeeds {
    is_promised = (any requests.find(_, _) returned found { found.status is :accepted })
      or any record(_, _, _, status, _) returned _ { status is :accepted }
    is_promised == (result.reply is :yes(_))
  }

  request = requests.find(edit tx, id)
  if request.status is :accepted { return http.Noted { note: (), reply: :yes(request) } }

  entered = groups.by_seniority(edit tx, request.parade_id)
  promised = requests.accepted(edit tx, request.parade_id)
  if objections.to_wish(entered, promised, request.as_promise()) is some(why) {
    refusal = Refusal { reason: why.error, conflicts_with: why.conflicts_with }
    _ = record(marshal, edit tx, request, :refused, refusal)
    return http.Noted { note: (), reply: :no(why) }
  }

  http.Noted { note: (), reply: :yes(record(marshal, edit tx, request, :accepted)) }
}

// A retry gets the answer as it was saved, since the request may have changed or gone.
fn show_answer(_: Marshal, edit _tx: Tx, answer: Answer<Request, Contradiction>) -> http.Response? {
  claim if succeeds {
    result?.status == if answer is :yes(_) { 200 } else { 409 }
  }

  answer.respond()
}

fn decline(marshal: Marshal, edit tx: Tx, id: Id<Requests>) -> Request {
  // It never takes back a promise, or makes one.
  claim before record(_, _, found, status, _) {
    found.status is not :accepted and status is :declined
  }

  request = requests.find(edit tx, id)
  if request.status is :accepted {
    fail error.conflict(
      "That's already promised. To undo it, withdraw it.",
      code: "already_accepted",
    )
  }

  record(marshal, edit tx, request, :declined)
}

fn record(
  marshal: Marshal,
  edit tx: Tx,
  request: Request,
  status: Status,
  refusal: Refusal? = none,
) -> Request {
  // What's handed to the database is the decision that the other claims are about.
  claim if succeeds {
    any Tx.save<Requests, sql.Everyone, Request>(_, _, was, now) returned _ {
      was == request and now == result
    }
  }

  claim if succeeds { result.status == status and result.refusal?.value == refusal }

  decided = Request { ..request, status, refusal: refusal.map(why => json.AsText(why)) }
  tx.save(access.decidable_requests(marshal), request, decided)
  decided
}
