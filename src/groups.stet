// A marshal enters the groups of a parade, and says who leads each and which band is its own.
import error
import format { Flat }
import json { Json }
import sql { Row }
import unicode
import server/db { Page, Tx }
import server/http { Created }
import server/row
import server/row_ids { Id }
import server/verbs { Verbs }
import ./access { Groups, Login, Marshal, Member, Parades }
import ./band_change
import ./objections { Answer, BandPromised, Contradiction }
import ./parades
import ./promises { GroupId }
import ./street { Marcher }
import ./values { Length, Name, Paging }

pub fn add_routes(edit router: http.Router<Login>) {
  router.query("GET /parades/:id/groups", list_groups)
  router.change("POST /parades/:id/groups", add_group)
  router.query("GET /groups/:id", show_group)
  router.change("DELETE /groups/:id", remove_group)

  // A change of band may have as many promises to go through as an accept.
  router.with(http.Options { cpu: 2s }, slow => slow.change("PATCH /groups/:id", change_group))
}

const max_groups_in_parade = 500

pub type GroupKind = band | dancers | riders | float
pub GroupKind is Json
pub GroupKind is Row

pub type Year = Int where 1 <= it <= 9999

pub data Entry is Json, Row {
  name: Name,
  kind: GroupKind,
  length_m: Length,
  since_year: Year,  // The earlier it is, the more senior the group.
  leader_id: Int? = none,
  band_id: Int? = none,

  // These go by the kind, unless they're given, as for a float that horses pull.
  has_horses: Bool? = none,
  has_drums: Bool? = none,
}

pub data Group is Json, Row { id: Id<Groups>, parade_id: Id<Parades>, entry: Flat<Entry> }

pub fn Group.as_marcher(self) -> Marcher {
  entry = @entry.value
  Marcher {
    id: @id.value,
    length_m: entry.length_m,
    has_horses: entry.has_horses else (entry.kind is :riders),
    has_drums: entry.has_drums else (entry.kind is :band),
  }
}

pub fn ids(entered: [Group]) -> List<GroupId> {
  // Both the code and its claims call this, so it needs a claim of its own.
  claim result.size == entered.size and every at, group in entered { result[at] == group.id.value }

  entered.map(group => group.id.value)
}

pub fn find(edit tx: Tx, id: Id<Groups>) -> Group {
  error.found(tx.find<Group>(access.groups(), id))
}

// Of two groups from the same year, the one that was entered first is the more senior.
pub fn by_seniority(edit tx: Tx, parade_id: Id<Parades>) -> List<Group> {
  tx.all<Group>(
    "select * from {access.groups()} where parade_id = {parade_id} order by since_year, id"
  )
}

fn list_groups(_: Member, edit tx: Tx, id: Id<Parades>, paging: Paging) -> Page<Group> {
  parade = parades.find(edit tx, id)
  tx.page<Group>(access.groups().where("parade_id = {parade.id}"), "id", paging.page())
}

fn add_group(marshal: Marshal, edit tx: Tx, id: Id<Parades>, new: Entry) -> Created<Group> {
  parade = parades.find(edit tx, id)
  groups = access.editable_groups(marshal)
  entered = row.required(tx.one<Int>("select count(*) from {groups} where parade_id = {parade.id}"))
  if entered >= max_groups_in_parade {
    fail error.conflict("A parade can have {max_groups_in_parade} groups.", code: "parade_full")
  }

  check_entry(marshal, edit tx, parade.id, none, new)
  Created(row.required(tx.execute_one<Group>("""
    insert into {groups} (
      parade_id, name, name_key, kind, length_m, since_year, leader_id, band_id, has_horses, has_drums)
    values (
      {parade.id}, {new.name}, {unicode.name_key(new.name)}, {new.kind}, {new.length_m},
      {new.since_year}, {new.leader_id}, {new.band_id}, {new.has_horses}, {new.has_drums})
    returning *
    """)))
}

fn show_group(_: Member, edit tx: Tx, id: Id<Groups>) -> Group { find(edit tx, id) }

fn change_group(
  marshal: Marshal,
  edit tx: Tx,
  id: Id<Groups>,
  patch: http.Patch<Entry>,
) -> Answer<Group, Contradiction> {
  before = find(edit tx, id)
  entry = patch.applied_to(before.entry.value)
  check_entry(marshal, edit tx, before.parade_id, id, entry)

  if entry.band_id is some(band_id) and band_id != before.entry.value.band_id {
    if band_change.take_request_along(marshal, edit tx, id, band_id) is some(why) {
      return :no(why)
    }
  }

  after = Group { ..before, entry: Flat(entry) }
  groups = access.editable_groups(marshal)
  tx.save(groups, before, after)
  tx.must_change("update {groups} set name_key = {unicode.name_key(entry.name)} where id = {id}")
  :yes(after)
}

fn remove_group(
  marshal: Marshal,
  edit tx: Tx,
  id: Id<Groups>,
) -> Answer<http.NoContent, BandPromised> {
  follower = tx.one<Text>("""
    select asker.name from {access.requests()} promise
    join {access.groups()} asker on asker.id = promise.group_id
    where promise.other_id = {id} and promise.kind = 'directly_behind' and promise.status = 'accepted'
    """)

  if follower is some(name) {
    why = "{name} is promised the place directly behind this band. "
      + "Change its band or withdraw its request first."
    return :no(BandPromised { error: why })
  }

  tx.must_change("delete from {access.editable_groups(marshal)} where id = {id}")
  :yes(())
}

// The database would refuse these too, but without saying what's wrong. `own_id` is none for a new
// group.
fn check_entry(
  marshal: Marshal,
  edit tx: Tx,
  parade_id: Id<Parades>,
  own_id: Id<Groups>?,
  entry: Entry,
) {
  if entry.leader_id is some(leader_id) {
    leader =
      tx.one<Int>("select id from {access.editable_accounts(marshal)} where id = {leader_id}")
    _ = error.check_field("leader_id", leader, "must be an account")
  }

  others = access.groups().where("parade_id = {parade_id} and id is distinct from {own_id}")
  if entry.band_id is some(band_id) {
    band = tx.one<Int>("select id from {others} where id = {band_id} and kind = 'band'")
    _ = error.check_field("band_id", band, "must be another band in this parade")
  }

  if tx.one<Int>("select id from {others} where name_key = {unicode.name_key(entry.name)}")
      is not none {
    fail error.conflict("The parade already has a group of that name.", code: "name_taken")
  }
}
