// The marching order of a parade. It's never stored, but worked out from the groups and the
// accepted requests as they are at one moment, so it can't be out of date.
import format { Flat }
import json { Json }
import server/db
import server/http
import server/row_ids { Id }
import server/verbs { Verbs }
import ./access { Login, Member, Parades }
import ./groups { Group }
import ./layout { Layout, Place, has_exact_points, warns_exactly, whole_length }
import ./lineup { are_blocks_of, follows_seniority, spares_bystanders }
import ./parades { Parade }
import ./positions
import ./promises { GroupId, Promise, has_each_once, honors_all }
import ./requests
import ./street { Warning }
import ./trial { can_march_at }

pub fn add_routes(edit router: http.Router<Login>) {
  router.with(http.Options { cpu: 2s }, slow => slow.read("GET /parades/:id/order", show_order))
}

data Placing is Json {
  place: Flat<Place>,
  possible_positions: List<Int>,
  undecided_positions: List<Int>?,  // left out unless the search gave up on some
}

data MarchingOrder is Json {
  groups: List<Placing>,
  blocks: List<List<GroupId>>,
  length_m: Int,
  warnings: List<Warning>,
}

fn show_order(_: Member, request: http.Request, id: Id<Parades>) -> MarchingOrder {
  // The reply is drawn up from just what was read for this parade, and sent as it is.
  claim before draw_up(parade, by_seniority, promised) {
    (any parades.find(_, sought) returned found { sought == id and found == parade })
      and (any groups.by_seniority(_, sought) returned found {
        sought == id and found == by_seniority
      })
      and any requests.accepted(_, sought) returned found { sought == id and found == promised }
  }

  claim if succeeds {
    any draw_up(_, _, _) returned drawn { drawn == result }
  }

  (parade, by_seniority, promised) = db.snapshot(tx => {
    (parades.find(edit tx, id), groups.by_seniority(edit tx, id), requests.accepted(edit tx, id))
  })

  request.compute(() => draw_up(parade, by_seniority, promised))
}

spec fn MarchingOrder.places(self) -> [Place] { @groups.map(placing => placing.place.value) }
spec fn MarchingOrder.ids(self) -> [GroupId] { @places().map(place => place.group_id) }

fn draw_up(parade: Parade, by_seniority: [Group], promised: [Promise]) -> MarchingOrder {
  // These repeat the rules for the reply itself, so that nothing is mixed up on the way there.
  spec entered = groups.ids(by_seniority)
  claim has_each_once(result.ids(), entered)
  claim honors_all(result.ids(), promised)
  claim are_blocks_of(result.blocks, result.ids(), promised)
  claim follows_seniority(result.ids(), entered, promised)
  claim spares_bystanders(result.ids(), entered, promised)
  claim has_exact_points(result.places(), by_seniority, parade.gap_m)
  claim result.length_m == whole_length(result.places(), parade.gap_m)
  claim warns_exactly(result.warnings, result.places(), by_seniority, parade.drum_distance_m)

  // A group's possible positions have its own, and only ones where it could march.
  claim every placing in result.groups {
    placing.possible_positions.has(placing.place.value.position)
  }

  claim every placing in result.groups {
    every position in placing.possible_positions {
      can_march_at(placing.place.value.group_id, position, entered, promised)
    }
  }

  // The most senior group is never shown a possible position that's better than its own.
  claim every placing in result.groups {
    if placing.place.value.group_id == by_seniority.first()?.id.value {
      every position in placing.possible_positions { placing.place.value.position <= position }
    }
  }

  ids = groups.ids(by_seniority)
  lined = lineup.line_up(ids, promised) else panic("each promise was judged against the others")
  Layout { groups: places, length_m, warnings } = layout.lay_out(parade, by_seniority, lined.order)
  options = positions.of_each(lined.order, ids, promised)
  proof trial.listing_is_ignored(lined.order, ids, promised)

  placings = List.filled_by(places.size, at => Placing {
    place: Flat(places[at]),
    possible_positions: options[at].possible,
    undecided_positions: if options[at].undecided.is_empty() {
      none
    } else {
      options[at].undecided
    },
  })

  prove placings.map(placing => placing.place.value) == places
  MarchingOrder { groups: placings, blocks: lined.blocks, length_m, warnings }
}
