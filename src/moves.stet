// Who must be told when one edition follows another.
import json { Json }
import ./layout { Place }
import ./names { is_misnamed }
import ./promises { GroupId }

pub data Whereabouts { position: Int, assembly_point_m: Int }

// A new group has no `was`, and one that's gone has no `now`.
pub data Move { group_id: GroupId, was: Whereabouts?, now: Whereabouts? }
pub Move is Json { is_saved = true }

pub fn between(before: [Place], after: [Place]) -> List<Move> {
  // Whoever is new, is gone, stands elsewhere or is misnamed is told, once, and nobody else is.
  claim every place in before + after {
    if whereabouts(before, place.group_id) != whereabouts(after, place.group_id)
        or is_misnamed(place.group_id, before, after) {
      any move in result { move.group_id == place.group_id }
    }
  }

  claim every move in result {
    (move.was != move.now or is_misnamed(move.group_id, before, after))
      and shows(before, move.group_id, move.was)
      and shows(after, move.group_id, move.now)
  }

  claim every at in 1..result.size { result[at - 1].group_id < result[at].group_id }

  var ids = (before + after).map(place => place.group_id).sorted()
  ids.dedup()
  prove every place in before + after { ids.has(place.group_id) }

  everyone =
    ids.map(id => Move { group_id: id, was: whereabouts(before, id), now: whereabouts(after, id) })
  prove every at in 0..everyone.size {
    every earlier in 0..at { everyone[earlier].group_id < everyone[at].group_id }
  }

  misnamed = names.misnamed(before, after)
  everyone.filter(move => move.was != move.now or misnamed.has(move.group_id))
}

fn whereabouts(places: [Place], id: GroupId) -> Whereabouts? {
  claim shows(places, id, result)

  found = try places.first_where(place => place.group_id == id)
  Whereabouts { position: found.position, assembly_point_m: found.assembly_point_m }
}

spec fn shows(places: [Place], id: GroupId, told: Whereabouts?) -> Bool {
  there = told else return every place in places { place.group_id != id }
  any place in places {
    place.group_id == id
      and place.position == there.position
      and place.assembly_point_m == there.assembly_point_m
  }
}
