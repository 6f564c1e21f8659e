// Who must be told when one edition follows another.
import json { Json }
import ./layout { Place }
import ./promises { GroupId }

pub data Whereabouts { position: Int, assembly_point_m: Int }

// A new group has no `was`, and one that's gone has no `now`.
pub data Move { group_id: GroupId, was: Whereabouts?, now: Whereabouts? }
pub Move is Json { is_saved = true }

pub fn between(before: [Place], after: [Place]) -> List<Move> {
  var ids = (before + after).map(place => place.group_id).sorted()
  ids.dedup()
  ids
    .map(id => Move { group_id: id, was: whereabouts(before, id), now: whereabouts(after, id) })
    .filter(move => move.was != move.now)
}

fn whereabouts(places: [Place], id: GroupId) -> Whereabouts? {
  found = try places.first_where(place => place.group_id == id)
  Whereabouts { position: found.position, assembly_point_m: found.assembly_point_m }
}
