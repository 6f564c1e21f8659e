// A marshal publishes the order as it is at one moment, and that edition never changes.
import error
import format { Flat }
import json { Json }
import sql { Row }
import server/db { Page, Tx }
import server/http { Created }
import server/row_ids { Id }
import server/verbs { Verbs }
import ./access { Login, Marshal, Member, Parades }
import ./groups { Group }
import ./layout { Layout, has_exact_points, warns_exactly, whole_length }
import ./lineup { follows_seniority, spares_bystanders }
import ./moves { Move }
import ./names
import ./parades { Parade }
import ./promises { GroupId, Promise, has_each_once, has_no_repeats, honors_all, place }
import ./requests
import ./values { Paging }

pub fn add_routes(edit router: http.Router<Login>) {
  router.query("GET /parades/:id/editions", list_editions)
  router.with(http.Options { cpu: 2s }, slow => {
    slow.query("GET /parades/:id/editions/:number", show_edition)

    // `change` wouldn't keep a reply of over 1 MiB for a repeat, so this reads the edition again.
    slow.change_then("POST /parades/:id/editions", publish, show_new_edition)
  })
}

pub data Edition is Json {
  number: Int,
  published_at: Moment,
  layout: Flat<Layout>,
  changes: List<Move>,
}

data StoredEdition is Row {
  number: Int,
  published_at: Moment,
  layout: json.AsText<Layout>,
  changes: json.AsText<List<Move>>,
}

fn find(edit tx: Tx, parade_id: Id<Parades>, number: Int) -> Edition? {
  stored = try tx.one<StoredEdition>(
    "select * from {access.editions_of(parade_id)} where number = {number}"
  )
  Edition {
    number: stored.number,
    published_at: stored.published_at,
    layout: Flat(stored.layout.value),
    changes: stored.changes.value,
  }
}

pub fn latest(edit tx: Tx, parade_id: Id<Parades>) -> Edition? {
  number = try tx.one<Int>(
    "select number from {access.editions_of(parade_id)} order by number desc limit 1"
  )
  find(edit tx, parade_id, number)
}

// ## Reading

data Heading is Json, Row { number: Int, published_at: Moment }

fn list_editions(_: Member, edit tx: Tx, id: Id<Parades>, paging: Paging) -> Page<Heading> {
  parade = parades.find(edit tx, id)
  tx.page<Heading>(access.editions_of(parade.id), "number", paging.page())
}

fn show_edition(_: Member, edit tx: Tx, id: Id<Parades>, number: Int) -> Edition {
  error.found(find(edit tx, id, number))
}

// ## Publishing

data NewEdition is Json { keep_sequence: Bool = false }

// What an idempotency key remembers.
data Receipt { parade_id: Id<Parades>, number: Int }
Receipt is Json { is_saved = true }

// The transaction is serializable, so of two marshals who publish at once, one is run again and
// then sees the other's edition.
fn publish(
  marshal: Marshal,
  edit tx: Tx,
  id: Id<Parades>,
  new: NewEdition,
) -> http.Noted<db.NoNote, Receipt> {
  parade = parades.find(edit tx, id)
  by_seniority = groups.by_seniority(edit tx, id)
  if by_seniority.is_empty() {
    fail error.conflict("The parade has no groups to publish.", code: "no_groups")
  }

  last = latest(edit tx, id)
  before = last?.layout.value else Layout { groups: [], length_m: 0, warnings: [] }
  kept = if new.keep_sequence { names.sequence_to_keep(before.groups, by_seniority) } else { [] }
  after = draft(parade, by_seniority, requests.accepted(edit tx, id), kept)
  if after.groups == before.groups and after.warnings == before.warnings {
    fail error.conflict("The latest edition already has this order.", code: "unchanged")
  }

  number = (last?.number else 0) + 1
  record(marshal, edit tx, id, number, after, moves.between(before.groups, after.groups))
  http.Noted { note: (), reply: Receipt { parade_id: id, number } }
}

fn show_new_edition(_: Marshal, edit tx: Tx, receipt: Receipt) -> Created<Edition>? {
  Created(try find(edit tx, receipt.parade_id, receipt.number))
}

// It has every group once, honors every promise, and has exact assembly points and warnings. The
// groups' ids are a primary key, which a proof can't see.
pub spec fn is_fit_to_publish(
  drafted: Layout,
  parade: Parade,
  entered: [Group],
  promised: [Promise],
) -> Bool {
  ids = groups.ids(entered)
  order = drafted.groups.map(group => group.group_id)
  if not has_no_repeats(ids) { return true }

  has_each_once(order, ids)
    and honors_all(order, promised)
    and has_exact_points(drafted.groups, entered, parade.gap_m)
    and drafted.length_m == whole_length(drafted.groups, parade.gap_m)
    and warns_exactly(drafted.warnings, drafted.groups, entered, parade.drum_distance_m)
}

fn draft(parade: Parade, by_seniority: [Group], promised: [Promise], kept: [GroupId]) -> Layout {
  spec ids = groups.ids(by_seniority)
  claim is_fit_to_publish(result, parade, by_seniority, promised)
  claim follows_seniority(result.sequence(), rank(ids, kept), promised)
  claim spares_bystanders(result.sequence(), rank(ids, kept), promised)

  ranked = rank(groups.ids(by_seniority), kept)
  lined = lineup.line_up(ranked, promised) else panic("each promise was judged against the others")
  prove if has_no_repeats(ids) { has_each_once(lined.order, ids) } by {
    prove promises.is_valid_order(lined.order, ids, [])
    promises.each_once_means(lined.order, ids)
  }

  layout.lay_out(parade, by_seniority, lined.order)
}

// The kept sequence takes the place of seniority, and the groups that it lacks rank after it.
fn rank(by_seniority: [GroupId], kept: [GroupId]) -> List<GroupId> {
  claim if kept.is_empty() { result == by_seniority }
  claim if has_no_repeats(by_seniority) and has_no_repeats(kept) {
    every at, junior in result {
      every senior in result[..at] {
        if kept.has(junior) {
          kept.has(senior) and place(kept, senior) < place(kept, junior)
        } else {
          kept.has(senior) or place(by_seniority, senior) < place(by_seniority, junior)
        }
      }
    }
  }

  kept.filter(id => by_seniority.has(id)) + by_seniority.filter(id => not kept.has(id))
}

fn record(
  marshal: Marshal,
  edit tx: Tx,
  parade_id: Id<Parades>,
  number: Int,
  drafted: Layout,
  changes: List<Move>,
) {
  tx.execute("""
    insert into {access.publishable_editions(marshal)} (parade_id, number, layout, changes)
    values ({parade_id}, {number}, {json.AsText(drafted)}, {json.AsText(changes)})
    """)
}
