// People look for their group's name in an edition, and names can change hands after it's
// published. Two names are the same here if one parade couldn't have both.
import unicode
import ./layout { Place }
import ./promises { GroupId }

pub spec fn is_same_name(a: Str, b: Str) -> Bool { unicode.name_key(a) == unicode.name_key(b) }

// A group that looked for this name among the places would find another group's.
pub spec fn misleads(places: [Place], group_id: GroupId, name: Str) -> Bool {
  any place in places {
    place.group_id != group_id and is_same_name(place.name, name)
  }
}

// The groups that have a place in both, and now go by a name that was published for another.
pub fn misnamed(published: [Place], now: [Place]) -> List<GroupId> {
  claim every id in result { is_misnamed(id, published, now) }
  claim every place in now {
    if is_misnamed(place.group_id, published, now) { result.has(place.group_id) }
  }

  owners = published.map(place => (place.group_id, unicode.name_key(place.name)))
  now
    .filter(place => {
      key = unicode.name_key(place.name)
      owners.any(owner => owner.0 == place.group_id)
        and owners.any(owner => owner.0 != place.group_id and owner.1 == key)
    })
    .map(place => place.group_id)
}

pub spec fn is_misnamed(id: GroupId, published: [Place], now: [Place]) -> Bool {
  (any place in published { place.group_id == id })
    and any place in now { place.group_id == id and misleads(published, id, place.name) }
}
