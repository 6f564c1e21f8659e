// Why what's proved of the street's warnings holds for a layout too.
part of layout

spec fn stands_on(place: Place, spot: Spot, entered: [Group]) -> Bool {
  place.group_id == spot.marcher.id
    and place.assembly_point_m == spot.front_m
    and place.assembly_point_m + place.length_m == spot.rear_m
    and spot.marcher.has_horses == (any group in entered {
      group.id.value == place.group_id and brings_horses(group.entry.value)
    })
    and spot.marcher.has_drums == (any group in entered {
      group.id.value == place.group_id and brings_drums(group.entry.value)
    })
}

proof fn warnings_carry_over(
  warnings: [Warning],
  spots: [Spot],
  places: [Place],
  entered: [Group],
  limit_m: Int,
) {
  require street.misses_no_pair(warnings, spots, limit_m)
  require street.has_no_false_alarm(warnings, spots, limit_m)
  require places.size == spots.size
  require every at, place in places {
    place.position == at + 1 and stands_on(place, spots[at], entered)
  }

  require every at, spot in spots {
    every ahead in spots[..at] { ahead.rear_m <= spot.front_m }
  }

  claim warns_exactly(warnings, places, entered, limit_m)
}
