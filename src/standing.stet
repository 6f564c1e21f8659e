// Whether the latest edition still stands, by the entries, settings and promises as they are now.
import error
import format { Flat }
import json { Json }
import server/db
import server/http
import server/row_ids { Id }
import server/verbs { Verbs }
import ./access { Login, Member, Parades }
import ./editions { Edition }
import ./groups { Group }
import ./layout { Layout, Place, brings_drums, brings_horses }
import ./names { misleads }
import ./parades { Parade }
import ./promises { GroupId, Promise, honors, honors_all }
import ./requests
import ./street { Warning }

part proofs/standing

pub fn add_routes(edit router: http.Router<Login>) {
  router.with(http.Options { cpu: 2s }, slow => {
    slow.read("GET /parades/:id/published", show_published)
  })
}

data Standing is Json {
  dropped_out: List<GroupId>,
  unplaced: List<GroupId>,
  misnamed: List<GroupId>,
  broken_requests: List<Int>,
  too_long: List<GroupId>,
  new_warnings: List<Warning>,
  stands: Bool,
}

data Published is Json { edition: Edition, standing: Flat<Standing> }

fn show_published(_: Member, request: http.Request, id: Id<Parades>) -> Published {
  // The edition that's sent is compared with just what was read for this parade.
  claim before compare(compared, parade, entered, promised) {
    (any parades.find(_, sought) returned found { sought == id and found == parade })
      and (any editions.latest(_, sought) returned found {
        sought == id and found?.layout.value == compared
      })
      and (any groups.by_seniority(_, sought) returned found { sought == id and found == entered })
      and any requests.accepted(_, sought) returned found { sought == id and found == promised }
  }

  claim if succeeds {
    any compare(compared, _, _, _) returned found {
      compared == result.edition.layout.value and found == result.standing.value
    }
  }

  (parade, edition, entered, promised) = db.snapshot(
    tx => (
      parades.find(edit tx, id),
      editions.latest(edit tx, id)
        else fail error.new(404, "The order hasn't been published yet.", code: "not_published"),
      groups.by_seniority(edit tx, id),
      requests.accepted(edit tx, id),
    )
  )

  standing = request.compute(() => compare(edition.layout.value, parade, entered, promised))
  Published { edition, standing: Flat(standing) }
}

fn compare(edition: Layout, parade: Parade, entered: [Group], promised: [Promise]) -> Standing {
  spec staying = edition.groups.filter(place => is_entered(place.group_id, entered))
  spec order = staying.map(place => place.group_id)
  spec has_unique_ids = entered.all_distinct(group => group.id.value)

  // Following an edition that stands leaves nobody out and breaks no promise.
  claim if result.stands {
    every group in entered { order.has(group.id.value) }
  }

  claim if result.stands { honors_all(order, promised) }

  // It sends nobody who goes by their name to another group's point.
  claim if result.stands and has_unique_ids {
    every group in entered {
      not misleads(edition.groups, group.id.value, group.entry.value.name)
    }
  }

  // Nor does it bring horses near drums without a warning, once the holes have closed.
  claim if result.stands {
    every needed in layout.lay_out(parade, entered, order).warnings {
      is_warned(edition.warnings, needed.horses_id, needed.drums_id, needed.distance_m)
    }
  }

  // That also holds while the groups wait at their points, where no two are closer than the gap.
  claim if result.stands and has_unique_ids {
    is_safe_to_assemble(staying, edition.warnings, parade, entered)
  }

  // It only falls for a reason that's listed, and each reason is true.
  claim result.stands
    == (result.unplaced.size
        + result.misnamed.size
        + result.broken_requests.size
        + result.too_long.size
        + result.new_warnings.size
      == 0)
  claim every id in result.unplaced { is_entered(id, entered) and not order.has(id) }
  claim every id in result.misnamed {
    order.has(id) and any group in entered {
      group.id.value == id and misleads(edition.groups, id, group.entry.value.name)
    }
  }

  claim every id in result.broken_requests { breaks(order, id, promised) }
  claim every id in result.too_long { overruns(id, staying, entered, parade.gap_m) }
  claim every warning in result.new_warnings {
    layout.lay_out(parade, entered, order).warnings.has(warning)
      and is_new(warning, edition.warnings)
  }

  (placed, ids) = (edition.sequence(), groups.ids(entered))
  remaining = edition.groups.filter(place => ids.has(place.group_id))
  sequence = remaining.map(place => place.group_id)
  prove remaining == staying and sequence == order

  dropped_out = placed.filter(id => not ids.has(id)).sorted()
  unplaced = ids.filter(id => not placed.has(id)).sorted()
  broken_requests = broken_by(sequence, promised).sorted()
  too_long = overrunning(remaining, entered, parade.gap_m).sorted()
  closed_up = layout.lay_out(parade, entered, sequence)
  misnamed = names.misnamed(edition.groups, closed_up.groups).sorted()
  new_warnings = unwarned(closed_up.warnings, edition.warnings)

  stands = unplaced.is_empty()
    and misnamed.is_empty()
    and broken_requests.is_empty()
    and too_long.is_empty()
    and new_warnings.is_empty()
  prove if stands and has_unique_ids {
    is_safe_to_assemble(remaining, edition.warnings, parade, entered)
  } by {
    holes_only_add_distance(remaining, closed_up, edition.warnings, parade, entered)
  }

  prove if stands and has_unique_ids {
    every group in entered {
      not misleads(edition.groups, group.id.value, group.entry.value.name)
    }
  } by {
    names_carry_over(edition.groups, closed_up.groups, parade, entered)
  }

  Standing { dropped_out, unplaced, misnamed, broken_requests, too_long, new_warnings, stands }
}

// The requests' ids. No sequence keeps a promise that names a group which it lacks.
fn broken_by(sequence: [GroupId], promised: [Promise]) -> List<Int> {
  claim result.is_empty() == honors_all(sequence, promised)
  claim every id in result { breaks(sequence, id, promised) }

  promised
    .filter(promise => not promises.keeps(sequence, promise))
    .map(promise => promise.request_id)
}

// The groups that now leave less than the gap before the next one's published point.
fn overrunning(remaining: [Place], entered: [Group], gap_m: Int) -> List<GroupId> {
  claim every id in result { overruns(id, remaining, entered, gap_m) }
  claim if result.is_empty() { leaves_every_gap(remaining, entered, gap_m) }

  var found = List<GroupId>()
  for at, place in remaining {
    invariant if found.is_empty() {
      leaves_every_gap(remaining[..min(at + 1, remaining.size)], entered, gap_m)
    }

    next = remaining.get(at + 1) else continue
    length_m = layout.group_with(entered, place.group_id).entry.value.length_m
    if place.assembly_point_m + length_m + gap_m > next.assembly_point_m {
      found.push(place.group_id)
    }
  }

  found
}

// The warnings that weren't given, or were given for a greater distance.
fn unwarned(needed: [Warning], given: [Warning]) -> List<Warning> {
  claim every warning in result { needed.has(warning) and is_new(warning, given) }
  claim every warning in needed {
    result.has(warning) or is_warned(given, warning.horses_id, warning.drums_id, warning.distance_m)
  }

  distances = Map.of(given, warning => ((warning.horses_id, warning.drums_id), warning.distance_m))
  needed.filter(warning => {
    given_m = distances.get((warning.horses_id, warning.drums_id)) else return true
    given_m > warning.distance_m
  })
}

// ## The terms of those claims

spec fn is_entered(id: GroupId, entered: [Group]) -> Bool {
  any group in entered { group.id.value == id }
}

spec fn breaks(order: [GroupId], request_id: Int, promised: [Promise]) -> Bool {
  any promise in promised {
    promise.request_id == request_id and not honors(order, promise)
  }
}

spec fn meters_left(group: Group, own: Place, behind: Place) -> Int {
  behind.assembly_point_m - own.assembly_point_m - group.entry.value.length_m
}

spec fn overruns(id: GroupId, places: [Place], entered: [Group], gap_m: Int) -> Bool {
  any at in 0..places.size - 1 {
    places[at].group_id == id and any group in entered {
      group.id.value == id and meters_left(group, places[at], places[at + 1]) < gap_m
    }
  }
}

spec fn is_warned(given: [Warning], horses_id: GroupId, drums_id: GroupId, meters: Int) -> Bool {
  any warning in given {
    warning.horses_id == horses_id and warning.drums_id == drums_id and warning.distance_m <= meters
  }
}

spec fn is_same_pair(a: Warning, b: Warning) -> Bool {
  a.horses_id == b.horses_id and a.drums_id == b.drums_id
}

spec fn is_new(needed: Warning, given: [Warning]) -> Bool {
  (every warning in given { not is_same_pair(warning, needed) }) or any warning in given {
    is_same_pair(warning, needed) and warning.distance_m > needed.distance_m
  }
}

spec fn startles(horses: Group, drums: Group, meters: Int, given: [Warning], limit_m: Int) -> Bool {
  horses.id.value != drums.id.value
    and brings_horses(horses.entry.value)
    and brings_drums(drums.entry.value)
    and meters <= limit_m
    and not is_warned(given, horses.id.value, drums.id.value, meters)
}

spec fn are_safe_apart(a: Group, b: Group, meters: Int, given: [Warning], parade: Parade) -> Bool {
  meters >= parade.gap_m
    and not startles(a, b, meters, given, parade.drum_distance_m)
    and not startles(b, a, meters, given, parade.drum_distance_m)
}

// Each group stands at its published point, as it's entered now.
spec fn is_safe_to_assemble(
  places: [Place],
  given: [Warning],
  parade: Parade,
  entered: [Group],
) -> Bool {
  every rear in 0..places.size {
    every front in 0..rear {
      every a in entered {
        every b in entered {
          if a.id.value == places[front].group_id and b.id.value == places[rear].group_id {
            are_safe_apart(a, b, meters_left(a, places[front], places[rear]), given, parade)
          }
        }
      }
    }
  }
}
