// People look for their group's name in an edition, and names can change hands after it's
// published. Two names are the same here if one parade couldn't have both.
import unicode
import ./layout { Place }
import ./promises { GroupId }

pub spec fn is_same_name(a: Str, b: Str) -> Bool { unicode.name_key(a) == unicode.name_key(b) }

// A group that looked for this name among the places would find another group's.
pub spec fn misleads(places: [Place], group_id: GroupId, name: Str) -> Bool {
  any place in places {
    place.group_id != group_id and is_same_name(place.name, name)
  }
}
