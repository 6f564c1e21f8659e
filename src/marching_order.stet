// The marching order of a parade. It's never stored, but worked out from the groups and the
// accepted requests as they are at one moment, so it can't be out of date.
import json { Json }
import server/db
import server/http
import server/row_ids { Id }
import server/verbs { Verbs }
import ./access { Member, Parades }
import ./groups { Group }
import ./lineup { are_blocks_of, follows_seniority, spares_bystanders }
import ./parades { Parade }
import ./positions
import ./promises { GroupId, Promise, has_each_once, honors_all }
import ./requests
import ./street { Warning }

pub fn add_routes(edit router: http.Router<Text>) {
  router.with(http.Options { cpu: 2s }, slow => slow.read("GET /parades/:id/order", show_order))
}

data Place is Json {
  position: Int,
  group_id: GroupId,
  name: Text,
  assembly_point_m: Int,
  length_m: Int,
  possible_positions: List<Int>,
  undecided_positions: List<Int>?,  // left out unless the search gave up on some
}

data MarchingOrder is Json {
  groups: List<Place>,
  blocks: List<List<GroupId>>,
  length_m: Int,
  warnings: List<Warning>,
}

fn show_order(_: Member, request: http.Request, id: Id<Parades>) -> MarchingOrder {
  (parade, by_seniority, promised) = db.snapshot(tx => {
    (parades.find(edit tx, id), groups.by_seniority(edit tx, id), requests.accepted(edit tx, id))
  })

  request.compute(() => draw_up(parade, by_seniority, promised))
}

fn draw_up(parade: Parade, by_seniority: [Group], promised: [Promise]) -> MarchingOrder {
  // These repeat the rules for the reply itself, so that nothing is mixed up on the way there.
  claim has_each_once(
    result.groups.map(place => place.group_id),
    by_seniority.map(group => group.id.value),
  )
  claim honors_all(result.groups.map(place => place.group_id), promised)
  claim are_blocks_of(result.blocks, result.groups.map(place => place.group_id), promised)
  claim follows_seniority(result.blocks, by_seniority.map(group => group.id.value), promised)
  claim spares_bystanders(
    result.groups.map(place => place.group_id),
    by_seniority.map(group => group.id.value),
    promised,
  )
  claim every at, place in result.groups {
    place.position == at + 1
      and place.assembly_point_m
        == result.groups[..at].sum(ahead => ahead.length_m) + at * parade.gap_m
  }

  claim every place in result.groups {
    any group in by_seniority {
      group.id.value == place.group_id and group.entry.value.length_m == place.length_m
    }
  }

  lined = lineup.line_up(by_seniority.map(group => group.id.value), promised)
    else panic("each promise was judged against the others")
  order = lined.order
  in_order = order.map(id => copy group_with(by_seniority, id))
  spots = street.assemble(in_order.map(group => group.as_marcher()), parade.gap_m)
  options = positions.of_each(order, promised)

  places = List.filled_by(order.size, at => Place {
    position: at + 1,
    group_id: order[at],
    name: in_order[at].entry.value.name,
    assembly_point_m: spots[at].front_m,
    length_m: spots[at].marcher.length_m,
    possible_positions: options[at].possible,
    undecided_positions: if options[at].undecided.is_empty() {
      none
    } else {
      options[at].undecided
    },
  })

  MarchingOrder {
    groups: places,
    blocks: lined.blocks,
    length_m: spots.last()?.rear_m else 0,
    warnings: street.warnings(spots, parade.drum_distance_m),
  }
}

fn group_with(entered: [Group], id: GroupId) -> read Group {
  entered.first_where(group => group.id.value == id) else panic("the order only has these groups")
}
