// What a parade's order and editions should be, worked out from plain lists by trying every order.
// It uses none of the program's logic, and makes no calls.
import json { Json }
import ./model
import ./promises { Promise, RequestKind }

pub type Kind = band | dancers | riders | float
pub type Status = pending | accepted | refused | declined

pub data Group {
  id: Int,
  name: Text,
  kind: Kind,
  length_m: Int,
  since_year: Int,
  band_id: Int?,
  has_horses: Bool? = none,
  has_drums: Bool? = none,
}

pub data Request is Json {
  id: Int,
  group_id: Int,
  kind: RequestKind,
  other_id: Int,
  status: Status,
}

pub data Parade {
  gap_m: Int = 5,
  drum_distance_m: Int = 30,
  groups: List<Group> = [],
  requests: List<Request> = [],
  editions: List<Edition> = [],
}

// ## The order

pub data Place {
  position: Int,
  group_id: Int,
  assembly_point_m: Int,
  length_m: Int,
  possible_positions: List<Int>,
}

pub data Warning { horses_id: Int, drums_id: Int, distance_m: Int }

pub data Order is Json {
  groups: List<Place>,
  blocks: List<List<Int>>,
  length_m: Int,
  warnings: List<Warning>,
}

pub fn Request.as_promise(self) -> Promise {
  Promise { request_id: @id, group_id: @group_id, kind: @kind, other_id: @other_id }
}

pub fn Parade.promised(self) -> List<Promise> {
  @requests.filter(request => request.status is :accepted).map(request => request.as_promise())
}

pub fn Parade.by_seniority(self) -> List<Int> {
  @groups.sorted_by(group => (group.since_year, group.id)).map(group => group.id)
}

pub fn Parade.order(self, ranked: [Int]) -> Order {
  promised = @promised()
  valid = model.valid_orders(@by_seniority(), promised)
  best = model.most_senior(valid, ranked) else panic("the promises disagree")
  in_order = @groups.sorted_by(group => best.find(group.id) else panic("an order has every group"))

  var order = Order { groups: [], blocks: [], length_m: 0, warnings: @warnings(in_order) }
  for at, group in in_order {
    if at > 0 { order.length_m += @gap_m }
    order.groups.push(Place {
      position: at + 1,
      group_id: group.id,
      assembly_point_m: order.length_m,
      length_m: group.length_m,
      possible_positions: List
        .filled_by(best.size, index => index + 1)
        .filter(n => valid.any(other => other[n - 1] == group.id)),
    })

    order.length_m += group.length_m

    if not promised.any(
      promise => promise.kind is :directly_behind and promise.group_id == group.id
    ) {
      order.blocks.push([])
    }

    order.blocks[order.blocks.size - 1].push(group.id)
  }

  order
}

fn Parade.warnings(self, in_order: [Group]) -> List<Warning> {
  var found = List<Warning>()
  for here, horses in in_order {
    if not (horses.has_horses else (horses.kind is :riders)) { continue }
    for there, drums in in_order {
      if here == there or not (drums.has_drums else (drums.kind is :band)) { continue }
      between = in_order[min(here, there) + 1..max(here, there)]
      distance_m = @gap_m + between.sum(group => group.length_m + @gap_m)
      if distance_m <= @drum_distance_m {
        found.push(Warning { horses_id: horses.id, drums_id: drums.id, distance_m })
      }
    }
  }

  found
}

// ## Editions

pub data FixedPlace {
  position: Int,
  group_id: Int,
  name: Text,
  assembly_point_m: Int,
  length_m: Int,
}

pub data Whereabouts { position: Int, assembly_point_m: Int }
pub data Move { group_id: Int, was: Whereabouts?, now: Whereabouts? }

pub data Edition is Json {
  number: Int,
  groups: List<FixedPlace>,
  length_m: Int,
  warnings: List<Warning>,
  changes: List<Move>,
}

pub data Standing is Json {
  edition: Edition,
  dropped_out: List<Int>,
  unplaced: List<Int>,
  misnamed: List<Int>,
  broken_requests: List<Int>,
  too_long: List<Int>,
  new_warnings: List<Warning>,
  stands: Bool,
}

fn whereabouts(places: [FixedPlace], id: Int) -> Whereabouts? {
  place = try places.first_where(each => each.group_id == id)
  Whereabouts { position: place.position, assembly_point_m: place.assembly_point_m }
}

// A season's names are all one of these and then a digit. So Ä is the only letter to fold, and the
// model needn't share `unicode.name_key` with the program.
pub const spellings: List<Text> = ["ä", "Ä", " ä"]

pub fn is_same_name(a: Str, b: Str) -> Bool {
  a.trim().replace("Ä", "ä") == b.trim().replace("Ä", "ä")
}

fn Parade.name_of(self, id: Int) -> Text? { @groups.first_where(group => group.id == id)?.name }

pub fn Parade.misnamed(self, places: [FixedPlace]) -> List<Int> {
  remaining = @groups.filter(group => whereabouts(places, group.id) is not none)
  remaining
    .filter(group => {
      places.any(place => is_same_name(place.name, group.name) and place.group_id != group.id)
    })
    .map(group => group.id)
}

// The position of the dropped-out group whose name this one has, if it has none of its own.
pub fn Parade.inherited_position(self, places: [FixedPlace], id: Int) -> Int? {
  name = try @name_of(id)
  namesake = try places.first_where(place => is_same_name(place.name, name))
  if whereabouts(places, id) is not none or @name_of(namesake.group_id) is not none { return none }
  namesake.position
}

pub fn Parade.next_edition(self, keep_sequence: Bool) -> Edition {
  before: List<FixedPlace> = @editions.last()?.groups else []
  var ranked = @by_seniority()
  if keep_sequence {
    ranked.sort_by(
      id => whereabouts(before, id)?.position
        else @inherited_position(before, id)
        else Int.max_value()
    )
  }

  order = @order(ranked)
  groups = order.groups.map(place => FixedPlace {
    position: place.position,
    group_id: place.group_id,
    name: @name_of(place.group_id) else panic("an order only has entered groups"),
    assembly_point_m: place.assembly_point_m,
    length_m: place.length_m,
  })

  var changes = List<Move>()
  for place in (before + groups).sorted_by(each => each.group_id) {
    (was, now) = (whereabouts(before, place.group_id), whereabouts(groups, place.group_id))
    if was != now or @misnamed(before).has(place.group_id) {
      changes.push_unique(Move { group_id: place.group_id, was, now })
    }
  }

  Edition {
    number: @editions.size + 1,
    groups,
    length_m: order.length_m,
    warnings: order.warnings,
    changes,
  }
}

pub fn Parade.standing(self, edition: Edition) -> Standing {
  var remaining = List<Group>()
  var points = List<Int>()
  var dropped_out = List<Int>()
  var too_long = List<Int>()
  for place in edition.groups {
    if @groups.first_where(each => each.id == place.group_id) is some(group) {
      remaining.push(group)
      points.push(place.assembly_point_m)
    } else {
      dropped_out.push(place.group_id)
    }
  }

  for at in 1..remaining.size {
    left_m = points[at] - points[at - 1] - remaining[at - 1].length_m
    if left_m < @gap_m { too_long.push(remaining[at - 1].id) }
  }

  unplaced = @groups.filter(group => not remaining.has(group)).map(group => group.id)
  broken = @promised().filter(promise => {
    unplaced.has(promise.group_id)
      or unplaced.has(promise.other_id)
      or not model.is_kept(remaining.map(group => group.id), promise)
  })

  new_warnings = @warnings(remaining).filter(needed => {
    given = edition.warnings.filter(
      each => (each.horses_id, each.drums_id) == (needed.horses_id, needed.drums_id)
    )
    given.is_empty() or given[0].distance_m > needed.distance_m
  })

  misnamed = @misnamed(edition.groups)
  Standing {
    edition,
    dropped_out: dropped_out.sorted(),
    unplaced,
    misnamed,
    broken_requests: broken.map(promise => promise.request_id),
    too_long: too_long.sorted(),
    new_warnings,
    stands: unplaced.size + misnamed.size + broken.size + too_long.size + new_warnings.size == 0,
  }
}
