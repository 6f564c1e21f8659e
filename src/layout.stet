// A sequence of groups, laid out on the street by their entries and the parade's settings.
import json { Json }
import ./groups { Entry, Group }
import ./parades { Parade }
import ./promises { GroupId }
import ./street { Spot, Warning }

part proofs/layout

pub data Place is Json {
  position: Int,
  group_id: GroupId,
  name: Text,
  assembly_point_m: Int,
  length_m: Int,
}

pub data Layout { groups: List<Place>, length_m: Int, warnings: List<Warning> }
pub Layout is Json { is_saved = true }

pub fn Layout.sequence(self) -> List<GroupId> { @groups.map(place => place.group_id) }

pub fn lay_out(parade: Parade, entered: [Group], order: [GroupId]) -> Layout {
  spec has_unique_ids = entered.all_distinct(group => group.id.value)
  claim result.groups.map(place => place.group_id) == order
  claim has_exact_points(result.groups, entered, parade.gap_m)
  claim result.length_m == whole_length(result.groups, parade.gap_m)
  claim if has_unique_ids {
    warns_exactly(result.warnings, result.groups, entered, parade.drum_distance_m)
  }

  in_order = order.map(id => copy group_with(entered, id))
  spots = street.assemble(in_order.map(group => group.as_marcher()), parade.gap_m)
  places = List.filled_by(order.size, at => Place {
    position: at + 1,
    group_id: order[at],
    name: in_order[at].entry.value.name,
    assembly_point_m: spots[at].front_m,
    length_m: spots[at].marcher.length_m,
  })

  warnings = street.warnings(spots, parade.drum_distance_m)

  prove if has_unique_ids {
    warns_exactly(warnings, places, entered, parade.drum_distance_m)
  } by {
    warnings_carry_over(warnings, spots, places, entered, parade.drum_distance_m)
  }

  Layout { groups: places, length_m: spots.last()?.rear_m else 0, warnings }
}

pub fn group_with(entered: [Group], id: GroupId) -> read Group {
  entered.first_where(group => group.id.value == id) else panic("the order only has these groups")
}

// ## The terms of those claims
// They go by the entries and by the layout's own numbers, and share nothing with the code.

// Each group is shown as it's entered, and stands behind those ahead with a gap for each.
pub spec fn has_exact_points(places: [Place], entered: [Group], gap_m: Int) -> Bool {
  (every at, place in places {
    place.position == at + 1
      and place.assembly_point_m == places[..at].sum(ahead => ahead.length_m) + at * gap_m
  })
    and every place in places {
      any group in entered { is_place_of(place, group) }
    }
}

// A parade is as long as its groups and the gaps between them.
pub spec fn whole_length(places: [Place], gap_m: Int) -> Int {
  places.sum(place => place.length_m) + max(places.size - 1, 0) * gap_m
}

spec fn is_place_of(place: Place, group: Group) -> Bool {
  place.group_id == group.id.value
    and place.name == group.entry.value.name
    and place.length_m == group.entry.value.length_m
}

pub spec fn brings_horses(entry: Entry) -> Bool {
  entry.has_horses == true or (entry.kind is :riders and entry.has_horses != false)
}

pub spec fn brings_drums(entry: Entry) -> Bool {
  entry.has_drums == true or (entry.kind is :band and entry.has_drums != false)
}

spec fn meters_between(a: Place, b: Place) -> Int {
  (front, rear) = if a.position < b.position { (a, b) } else { (b, a) }
  rear.assembly_point_m - (front.assembly_point_m + front.length_m)
}

spec fn needs_warning(horses: Place, drums: Place, entered: [Group], limit_m: Int) -> Bool {
  horses.group_id != drums.group_id
    and meters_between(horses, drums) <= limit_m
    and (any group in entered {
      group.id.value == horses.group_id and brings_horses(group.entry.value)
    })
    and (any group in entered {
      group.id.value == drums.group_id and brings_drums(group.entry.value)
    })
}

spec fn is_about(warning: Warning, horses: Place, drums: Place) -> Bool {
  warning.horses_id == horses.group_id
    and warning.drums_id == drums.group_id
    and warning.distance_m == meters_between(horses, drums)
}

// Horses never stand near another group's drums without a warning, and there's no false alarm.
pub spec fn warns_exactly(
  warnings: [Warning],
  places: [Place],
  entered: [Group],
  limit_m: Int,
) -> Bool {
  none_is_missing = every horses in places {
    every drums in places {
      if needs_warning(horses, drums, entered, limit_m) {
        any warning in warnings { is_about(warning, horses, drums) }
      }
    }
  }

  none_is_missing and every warning in warnings {
    any horses in places {
      any drums in places {
        needs_warning(horses, drums, entered, limit_m) and is_about(warning, horses, drums)
      }
    }
  }
}
