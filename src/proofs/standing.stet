// Why it's enough to measure each gap to the next group, and to take the warnings and names with
// the holes closed.
part of standing

spec fn leaves_every_gap(places: [Place], entered: [Group], gap_m: Int) -> Bool {
  every at in 0..places.size - 1 {
    any group in entered {
      group.id.value == places[at].group_id
        and meters_left(group, places[at], places[at + 1]) >= gap_m
    }
  }
}

proof fn holes_only_add_distance(
  places: [Place],
  closed_up: Layout,
  given: [Warning],
  parade: Parade,
  entered: [Group],
) {
  require entered.all_distinct(group => group.id.value)
  require leaves_every_gap(places, entered, parade.gap_m)
  require closed_up.groups.map(place => place.group_id) == places.map(place => place.group_id)
  require layout.has_exact_points(closed_up.groups, entered, parade.gap_m)
  require layout.warns_exactly(
    closed_up.warnings, closed_up.groups, entered, parade.drum_distance_m,
  )
  require every needed in closed_up.warnings {
    is_warned(given, needed.horses_id, needed.drums_id, needed.distance_m)
  }

  claim is_safe_to_assemble(places, given, parade, entered)

  closed = closed_up.groups
  prove closed.size == places.size
  prove every at in 0..places.size { closed[at].group_id == places[at].group_id }
  prove every at in 0..places.size {
    every group in entered {
      if group.id.value == places[at].group_id { closed[at].length_m == group.entry.value.length_m }
    }
  }

  prove every at in 0..places.size - 1 {
    closed[at + 1].assembly_point_m
      == closed[at].assembly_point_m + closed[at].length_m + parade.gap_m
  }

  prove every at in 0..places.size - 1 { is_stretched(places, closed, at, at + 1, parade.gap_m) }
  prove every rear in 0..places.size {
    every front in 0..rear { is_stretched(places, closed, front, rear, parade.gap_m) }
  } by {
    stretches_add_up(places, closed, rear, parade.gap_m)
  }
}

// Closed up, the two are at least the gap apart, and at their points they're no nearer.
spec fn is_stretched(places: [Place], closed: [Place], front: Int, rear: Int, gap_m: Int) -> Bool {
  0 <= front < rear < places.size
    and closed.size == places.size
    and 0
      <= closed[front].length_m + gap_m
      <= closed[rear].assembly_point_m - closed[front].assembly_point_m
      <= places[rear].assembly_point_m - places[front].assembly_point_m
}

proof fn stretches_add_up(places: [Place], closed: [Place], rear: Int, gap_m: Int) {
  require 0 <= rear < places.size
  require every at in 0..places.size - 1 { is_stretched(places, closed, at, at + 1, gap_m) }
  claim every front in 0..rear { is_stretched(places, closed, front, rear, gap_m) }

  if rear > 0 { stretches_add_up(places, closed, rear - 1, gap_m) }
}

proof fn names_carry_over(published: [Place], closed: [Place], parade: Parade, entered: [Group]) {
  require entered.all_distinct(group => group.id.value)
  require layout.has_exact_points(closed, entered, parade.gap_m)
  require every group in entered { published.map(place => place.group_id).has(group.id.value) }
  require every group in entered { closed.map(place => place.group_id).has(group.id.value) }
  require every place in closed { not names.is_misnamed(place.group_id, published, closed) }
  claim every group in entered {
    not misleads(published, group.id.value, group.entry.value.name)
  }
}
