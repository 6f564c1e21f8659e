// People look for their group's name in an edition, and names can change hands after it's
// published. Two names are the same here if one parade couldn't have both.
import unicode
import ./groups { Group }
import ./layout { Place }
import ./promises { GroupId, has_no_repeats }

pub spec fn is_same_name(a: Str, b: Str) -> Bool { unicode.name_key(a) == unicode.name_key(b) }

// A group that looked for this name among the places would find another group's.
pub spec fn misleads(places: [Place], group_id: GroupId, name: Str) -> Bool {
  any place in places {
    place.group_id != group_id and is_same_name(place.name, name)
  }
}

// The groups that have a place in both, and now go by a name that was published for another.
pub fn misnamed(published: [Place], now: [Place]) -> List<GroupId> {
  claim every id in result { is_misnamed(id, published, now) }
  claim every place in now {
    if is_misnamed(place.group_id, published, now) { result.has(place.group_id) }
  }

  owners = published.map(place => (place.group_id, unicode.name_key(place.name)))
  now
    .filter(place => {
      key = unicode.name_key(place.name)
      owners.any(owner => owner.0 == place.group_id)
        and owners.any(owner => owner.0 != place.group_id and owner.1 == key)
    })
    .map(place => place.group_id)
}

pub spec fn is_misnamed(id: GroupId, published: [Place], now: [Place]) -> Bool {
  (any place in published { place.group_id == id })
    and any place in now { place.group_id == id and misleads(published, id, place.name) }
}

// The published sequence, in which a dropped-out group gives way to a newcomer that has its name.
pub fn sequence_to_keep(published: [Place], entered: [Group]) -> List<GroupId> {
  claim result.size == published.size
  claim every at, place in published {
    if any group in entered { inherits(group, place, published, entered) } {
      any group in entered {
        inherits(group, place, published, entered) and result[at] == group.id.value
      }
    } else {
      result[at] == place.group_id
    }
  }

  // No group gets two ranks.
  claim if entered.all_distinct(group => group.id.value) and has_unique_ids_and_names(published) {
    has_no_repeats(result)
  }

  newcomers = entered
    .filter(group => published.all(place => place.group_id != group.id.value))
    .map(group => (group.id.value, unicode.name_key(group.entry.value.name)))
  published.map(place => {
    if entered.any(group => group.id.value == place.group_id) { return place.group_id }
    key = unicode.name_key(place.name)
    heir = newcomers.first_where(newcomer => newcomer.1 == key) else return place.group_id
    heir.0
  })
}

spec fn inherits(heir: Group, place: Place, published: [Place], entered: [Group]) -> Bool {
  is_same_name(heir.entry.value.name, place.name)
    and (every other in published { other.group_id != heir.id.value })
    and every group in entered { group.id.value != place.group_id }
}

spec fn has_unique_ids_and_names(places: [Place]) -> Bool {
  every at, place in places {
    every ahead in places[..at] {
      ahead.group_id != place.group_id and not is_same_name(ahead.name, place.name)
    }
  }
}
