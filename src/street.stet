// Where each group stands before the start, and which horses then stand near drums.
import json { Json }
import ./promises { GroupId }
import ./values { Distance, Length }

pub data Marcher { id: GroupId, length_m: Length, has_horses: Bool, has_drums: Bool }

// Meters are counted back from the head of the parade. The group's assembly point is `front_m`.
pub data Spot { marcher: Marcher, front_m: Size, rear_m: Size } where front_m < rear_m

pub fn assemble(in_order: [Marcher], gap_m: Distance) -> List<Spot> {
  claim result.size == in_order.size
  claim every at, spot in result {
    spot.marcher == in_order[at]
      and spot.front_m == in_order[..at].sum(ahead => ahead.length_m) + at * gap_m
      and spot.rear_m == spot.front_m + in_order[at].length_m
  }

  // No two groups are sent to the same piece of street, or closer than the gap.
  claim every at, spot in result {
    every ahead in result[..at] { ahead.rear_m + gap_m <= spot.front_m }
  }

  var spots = List<Spot>(), front_m = 0
  for marcher in in_order {
    rear_m = front_m + marcher.length_m
    spots.push(Spot { marcher, front_m, rear_m })
    front_m = rear_m + gap_m
  }

  spots
}

pub data Warning is Json { horses_id: GroupId, drums_id: GroupId, distance_m: Int }

// The street between two groups, from the rear of the one to the front of the other.
spec fn meters_between(a: Spot, b: Spot) -> Int {
  if a.rear_m <= b.front_m { return b.front_m - a.rear_m }
  if b.rear_m <= a.front_m { return a.front_m - b.rear_m }
  0
}

spec fn is_too_near(horses: Spot, drums: Spot, limit_m: Int) -> Bool {
  horses.marcher.has_horses
    and drums.marcher.has_drums
    and horses.marcher.id != drums.marcher.id
    and meters_between(horses, drums) <= limit_m
}

spec fn is_about(warning: Warning, horses: Spot, drums: Spot) -> Bool {
  warning.horses_id == horses.marcher.id
    and warning.drums_id == drums.marcher.id
    and warning.distance_m == meters_between(horses, drums)
}

pub spec fn misses_no_pair(found: [Warning], spots: [Spot], limit_m: Int) -> Bool {
  every horses in spots {
    every drums in spots {
      if is_too_near(horses, drums, limit_m) {
        any warning in found { is_about(warning, horses, drums) }
      }
    }
  }
}

pub spec fn has_no_false_alarm(found: [Warning], spots: [Spot], limit_m: Int) -> Bool {
  every warning in found {
    any horses in spots {
      any drums in spots {
        is_too_near(horses, drums, limit_m) and is_about(warning, horses, drums)
      }
    }
  }
}

// A group's own drums don't count, since no order could move its horses away from them.
pub fn warnings(spots: [Spot], limit_m: Distance) -> List<Warning> {
  claim misses_no_pair(result, spots, limit_m)
  claim has_no_false_alarm(result, spots, limit_m)

  var found = List<Warning>()
  for horses in spots {
    if not horses.marcher.has_horses { continue }
    for drums in spots {
      if not drums.marcher.has_drums or drums.marcher.id == horses.marcher.id { continue }
      distance_m = max(max(drums.front_m - horses.rear_m, horses.front_m - drums.rear_m), 0)
      if distance_m <= limit_m {
        found.push(Warning { horses_id: horses.marcher.id, drums_id: drums.marcher.id, distance_m })
      }
    }
  }

  found
}
