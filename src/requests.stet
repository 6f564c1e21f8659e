// A leader asks for their group to march ahead of another, or directly behind its own band.
import error
import json { Json }
import sql { Row }
import server/db { Page, PageRequest, Tx }
import server/http { Created }
import server/row_ids { Id }
import server/verbs { Verbs }
import ./access { Groups, Login, Member, Parades, Requests }
import ./groups
import ./parades
import ./promises { GroupId, Promise, RequestKind }
import ./values { Paging }

pub fn add_routes(edit router: http.Router<Login>) {
  router.query("GET /parades/:id/requests", list_requests)
  router.change("POST /groups/:id/requests", add_request)
  router.query("GET /requests/:id", show_request)
  router.change("DELETE /requests/:id", withdraw)
}

// A request is refused if it contradicts the accepted ones, and declined if a marshal just says no.
pub type Status = pending | accepted | refused | declined
pub Status is Json
pub Status is Row

// This records things as they stood then. The chain's requests may have changed or gone since.
pub data Refusal { reason: Text, conflicts_with: List<Promise> }
pub Refusal is Json { is_saved = true }

pub data Request is Json, Row {
  id: Id<Requests>,
  parade_id: Id<Parades>,
  group_id: GroupId,
  kind: RequestKind,
  other_id: GroupId,
  status: Status,
  refusal: json.AsText<Refusal>?,
}

pub Request is row_ids.Searchable { skip refusal }

pub fn Request.as_promise(self) -> Promise {
  claim result.request_id == @id.value and result.kind == @kind
  claim result.group_id == @group_id and result.other_id == @other_id

  Promise { request_id: @id.value, group_id: @group_id, kind: @kind, other_id: @other_id }
}

pub fn find(edit tx: Tx, id: Id<Requests>) -> Request {
  error.found(tx.find<Request>(access.requests(), id))
}

// A group has at most one, since it has to name the group's own band.
pub fn behind_own_band(edit tx: Tx, group_id: Id<Groups>) -> Request? {
  tx.one<Request>(
    "select * from {access.requests()} where group_id = {group_id} and kind = 'directly_behind'"
  )
}

pub fn accepted(edit tx: Tx, parade_id: Id<Parades>) -> List<Promise> {
  tx.all<Promise>("""
    select id as request_id, group_id, kind, other_id from {access.requests()}
    where parade_id = {parade_id} and status = 'accepted' order by id
    """)
}

data Filter is http.Query { status: Status? = none, group_id: GroupId? = none }

fn list_requests(
  _: Member,
  edit tx: Tx,
  id: Id<Parades>,
  filter: Filter,
  paging: Paging,
) -> Page<Request> {
  parade = parades.find(edit tx, id)
  var rows = access.requests().where("parade_id = {parade.id}")
  if filter.status is some(status) { rows = rows.where("status = {status}") }
  if filter.group_id is some(group_id) { rows = rows.where("group_id = {group_id}") }
  read_page(edit tx, rows, paging.page())
}

const requests_per_read = 10
const links_that_fill_a_page = 1_000

// One refusal can name every group of the parade, and 100 of those would hold up the server. So
// this reads a few requests at a time, and ends the page early if their chains are long.
fn read_page(edit tx: Tx, rows: sql.Rows<Requests>, wanted: PageRequest) -> Page<Request> {
  var page = Page<Request> { items: [], next: copy wanted.after }
  loop {
    limit = min(wanted.limit - page.items.size, requests_per_read)
    more = tx.page<Request>(rows, "id", PageRequest { after: page.next, limit })
    page.items.extend(more.items)
    page.next = more.next

    links = page.items.sum(request => request.refusal?.value.conflicts_with.size else 0)
    is_full = page.items.size == wanted.limit or links >= links_that_fill_a_page
    if is_full or page.next is none { return page }
  }
}

data NewRequest is Json { kind: RequestKind, other_id: GroupId }

// The insert fails with 403 for a group that the caller doesn't lead.
fn add_request(user: Member, edit tx: Tx, id: Id<Groups>, new: NewRequest) -> Created<Request> {
  group = groups.find(edit tx, id)
  others = access.groups().where("parade_id = {group.parade_id} and id <> {id}")
  other = tx.one<GroupId>("select id from {others} where id = {new.other_id}")
  other_id = error.check_field("other_id", other, "must be another group in this parade")
  if new.kind is :directly_behind and group.entry.value.band_id != other_id {
    fail error.bad_request(
      "A group can only ask to march directly behind its own band.",
      code: "not_own_band",
    )
  }

  Created(
    tx.execute_one<Request>("""
      insert into {access.own_requests(user)} (parade_id, group_id, kind, other_id)
      values ({group.parade_id}, {id}, {new.kind}, {other_id})
      on conflict (group_id, kind, other_id) do nothing returning *
      """)
      else fail error.conflict("The group has already asked for that.", code: "already_asked")
  )
}

fn show_request(_: Member, edit tx: Tx, id: Id<Requests>) -> Request { find(edit tx, id) }

// The promises that are left still agree with each other, so nothing has to be judged again.
fn withdraw(user: Member, edit tx: Tx, id: Id<Requests>) {
  request = find(edit tx, id)
  own = access.own_requests(user)
  if tx.execute_one<Int>("delete from {own} where id = {request.id} returning id") is none {
    fail error.forbidden()
  }
}
