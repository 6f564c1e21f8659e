// The marching order of a parade. It's never stored, but worked out from the groups and the
// accepted requests as they are at one moment, so it can't be out of date.
import json { Json }
import server/db
import server/http
import server/row_ids { Id }
import server/verbs { Verbs }
import ./access { Login, Member, Parades }
import ./groups { Entry, Group }
import ./lineup { are_blocks_of, follows_seniority, spares_bystanders }
import ./parades { Parade }
import ./positions
import ./promises { GroupId, Promise, has_each_once, honors_all }
import ./requests
import ./street { Spot, Warning }
import ./trial { can_march_at }

part proofs/marching_order

pub fn add_routes(edit router: http.Router<Login>) {
  router.with(http.Options { cpu: 2s }, slow => slow.read("GET /parades/:id/order", show_order))
}

data Place is Json {
  position: Int,
  group_id: GroupId,
  name: Text,
  assembly_point_m: Int,
  length_m: Int,
  possible_positions: List<Int>,
  undecided_positions: List<Int>?,  // left out unless the search gave up on some
}

data MarchingOrder is Json {
  groups: List<Place>,
  blocks: List<List<GroupId>>,
  length_m: Int,
  warnings: List<Warning>,
}

fn show_order(_: Member, request: http.Request, id: Id<Parades>) -> MarchingOrder {
  // The reply is drawn up from just what was read for this parade, and sent as it is.
  claim before draw_up(parade, by_seniority, promised) {
    (any parades.find(_, sought) returned found { sought == id and found == parade })
      and (any groups.by_seniority(_, sought) returned found {
        sought == id and found == by_seniority
      })
      and any requests.accepted(_, sought) returned found { sought == id and found == promised }
  }

  claim if succeeds {
    any draw_up(_, _, _) returned drawn { drawn == result }
  }

  (parade, by_seniority, promised) = db.snapshot(tx => {
    (parades.find(edit tx, id), groups.by_seniority(edit tx, id), requests.accepted(edit tx, id))
  })

  request.compute(() => draw_up(parade, by_seniority, promised))
}

fn draw_up(parade: Parade, by_seniority: [Group], promised: [Promise]) -> MarchingOrder {
  // These repeat the rules for the reply itself, so that nothing is mixed up on the way there.
  claim has_each_once(
    result.groups.map(place => place.group_id),
    by_seniority.map(group => group.id.value),
  )
  claim honors_all(result.groups.map(place => place.group_id), promised)
  claim are_blocks_of(result.blocks, result.groups.map(place => place.group_id), promised)
  claim follows_seniority(
    result.groups.map(place => place.group_id),
    by_seniority.map(group => group.id.value),
    promised,
  )
  claim spares_bystanders(
    result.groups.map(place => place.group_id),
    by_seniority.map(group => group.id.value),
    promised,
  )
  claim every at, place in result.groups {
    place.position == at + 1
      and place.assembly_point_m
        == result.groups[..at].sum(ahead => ahead.length_m) + at * parade.gap_m
  }

  claim every place in result.groups {
    any group in by_seniority { is_place_of(place, group) }
  }

  // The parade is as long as its groups and the gaps between them.
  claim result.length_m
    == result.groups.sum(place => place.length_m) + max(result.groups.size - 1, 0) * parade.gap_m

  // Horses never stand near another group's drums without a warning, and there's no false alarm.
  claim warns_exactly(result.warnings, result.groups, by_seniority, parade.drum_distance_m)

  // A group's possible positions have its own, and only ones where it could march.
  claim every place in result.groups { place.possible_positions.has(place.position) }
  claim every place in result.groups {
    every position in place.possible_positions {
      can_march_at(place.group_id, position, by_seniority.map(group => group.id.value), promised)
    }
  }

  // The most senior group is never shown a possible position that's better than its own.
  claim every place in result.groups {
    if place.group_id == by_seniority.first()?.id.value {
      every position in place.possible_positions { place.position <= position }
    }
  }

  lined = lineup.line_up(by_seniority.map(group => group.id.value), promised)
    else panic("each promise was judged against the others")
  order = lined.order
  in_order = order.map(id => copy group_with(by_seniority, id))
  spots = street.assemble(in_order.map(group => group.as_marcher()), parade.gap_m)
  options = positions.of_each(order, by_seniority.map(group => group.id.value), promised)
  proof trial.listing_is_ignored(order, by_seniority.map(group => group.id.value), promised)

  places = List.filled_by(order.size, at => Place {
    position: at + 1,
    group_id: order[at],
    name: in_order[at].entry.value.name,
    assembly_point_m: spots[at].front_m,
    length_m: spots[at].marcher.length_m,
    possible_positions: options[at].possible,
    undecided_positions: if options[at].undecided.is_empty() {
      none
    } else {
      options[at].undecided
    },
  })

  warnings = street.warnings(spots, parade.drum_distance_m)
  prove every at in 0..order.size {
    by_seniority.has(in_order[at]) and in_order[at].id.value == order[at]
  }

  prove by_seniority.all_distinct(group => group.id.value)
  prove every at, place in places { stands_on(place, spots[at], by_seniority) }
  proof warnings_carry_over(warnings, spots, places, by_seniority, parade.drum_distance_m)

  MarchingOrder {
    groups: places,
    blocks: lined.blocks,
    length_m: spots.last()?.rear_m else 0,
    warnings,
  }
}

fn group_with(entered: [Group], id: GroupId) -> read Group {
  entered.first_where(group => group.id.value == id) else panic("the order only has these groups")
}

// ## The terms of those claims
// They go by the entries and by the reply's own numbers, and share nothing with the code.

spec fn is_place_of(place: Place, group: Group) -> Bool {
  place.group_id == group.id.value
    and place.name == group.entry.value.name
    and place.length_m == group.entry.value.length_m
}

spec fn brings_horses(entry: Entry) -> Bool {
  entry.has_horses == true or (entry.kind is :riders and entry.has_horses != false)
}

spec fn brings_drums(entry: Entry) -> Bool {
  entry.has_drums == true or (entry.kind is :band and entry.has_drums != false)
}

spec fn meters_between(a: Place, b: Place) -> Int {
  (front, rear) = if a.position < b.position { (a, b) } else { (b, a) }
  rear.assembly_point_m - (front.assembly_point_m + front.length_m)
}

spec fn needs_warning(horses: Place, drums: Place, entered: [Group], limit_m: Int) -> Bool {
  horses.group_id != drums.group_id
    and meters_between(horses, drums) <= limit_m
    and (any group in entered {
      group.id.value == horses.group_id and brings_horses(group.entry.value)
    })
    and (any group in entered {
      group.id.value == drums.group_id and brings_drums(group.entry.value)
    })
}

spec fn is_about(warning: Warning, horses: Place, drums: Place) -> Bool {
  warning.horses_id == horses.group_id
    and warning.drums_id == drums.group_id
    and warning.distance_m == meters_between(horses, drums)
}

spec fn warns_exactly(
  warnings: [Warning],
  places: [Place],
  entered: [Group],
  limit_m: Int,
) -> Bool {
  none_is_missing = every horses in places {
    every drums in places {
      if needs_warning(horses, drums, entered, limit_m) {
        any warning in warnings { is_about(warning, horses, drums) }
      }
    }
  }

  none_is_missing and every warning in warnings {
    any horses in places {
      any drums in places {
        needs_warning(horses, drums, entered, limit_m) and is_about(warning, horses, drums)
      }
    }
  }
}
