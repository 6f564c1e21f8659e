// Whether the latest edition still stands, by the entries, settings and promises as they are now.
import error
import format { Flat }
import json { Json }
import server/db
import server/http
import server/row_ids { Id }
import server/verbs { Verbs }
import ./access { Login, Member, Parades }
import ./editions { Edition }
import ./groups { Group }
import ./layout { Layout, Place }
import ./parades { Parade }
import ./promises { GroupId, Promise }
import ./requests
import ./street { Warning }

pub fn add_routes(edit router: http.Router<Login>) {
  router.with(http.Options { cpu: 2s }, slow => {
    slow.read("GET /parades/:id/published", show_published)
  })
}

data Standing is Json {
  dropped_out: List<GroupId>,
  unplaced: List<GroupId>,
  broken_requests: List<Int>,
  too_long: List<GroupId>,
  new_warnings: List<Warning>,
  stands: Bool,
}

data Published is Json { edition: Edition, standing: Flat<Standing> }

fn show_published(_: Member, request: http.Request, id: Id<Parades>) -> Published {
  (parade, edition, entered, promised) = db.snapshot(
    tx => (
      parades.find(edit tx, id),
      editions.latest(edit tx, id)
        else fail error.new(404, "The order hasn't been published yet.", code: "not_published"),
      groups.by_seniority(edit tx, id),
      requests.accepted(edit tx, id),
    )
  )

  standing = request.compute(() => compare(edition.layout.value, parade, entered, promised))
  Published { edition, standing: Flat(standing) }
}

fn compare(edition: Layout, parade: Parade, entered: [Group], promised: [Promise]) -> Standing {
  (placed, ids) = (edition.sequence(), entered.map(group => group.id.value))
  remaining = edition.groups.filter(place => ids.has(place.group_id))
  sequence = remaining.map(place => place.group_id)

  dropped_out = placed.filter(id => not ids.has(id)).sorted()
  unplaced = ids.filter(id => not placed.has(id)).sorted()

  // No sequence keeps a promise that names a group which it lacks.
  broken = promised.filter(promise => not promises.keeps(sequence, promise))
  broken_requests = broken.map(promise => promise.request_id).sorted()
  too_long = overrunning(remaining, entered, parade.gap_m).sorted()
  new_warnings = unwarned(layout.lay_out(parade, entered, sequence).warnings, edition.warnings)

  stands = unplaced.is_empty()
    and broken_requests.is_empty()
    and too_long.is_empty()
    and new_warnings.is_empty()
  Standing { dropped_out, unplaced, broken_requests, too_long, new_warnings, stands }
}

// The groups that now leave less than the gap before the next one's published point.
fn overrunning(remaining: [Place], entered: [Group], gap_m: Int) -> List<GroupId> {
  var found = List<GroupId>()
  for at, place in remaining {
    next = remaining.get(at + 1) else continue
    length_m = layout.group_with(entered, place.group_id).entry.value.length_m
    if place.assembly_point_m + length_m + gap_m > next.assembly_point_m {
      found.push(place.group_id)
    }
  }

  found
}

// The warnings that weren't given, or were given for a greater distance.
fn unwarned(needed: [Warning], given: [Warning]) -> List<Warning> {
  distances = Map.of(given, warning => ((warning.horses_id, warning.drums_id), warning.distance_m))
  needed.filter(warning => {
    given_m = distances.get((warning.horses_id, warning.drums_id)) else return true
    given_m > warning.distance_m
  })
}
