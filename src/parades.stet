// A marshal sets up each parade.
import error
import json { Json }
import sql { Row }
import server/db { Page, Tx }
import server/http { Created }
import server/row
import server/row_ids { Id }
import server/verbs { Verbs }
import ./access { Login, Marshal, Member, Parades }
import ./values { Distance, Name, Paging }

pub fn add_routes(edit router: http.Router<Login>) {
  router.read("GET /parades", list_parades)
  router.change("POST /parades", add_parade)
  router.query("GET /parades/:id", show_parade)
  router.change("PATCH /parades/:id", change_parade)
}

data Settings is Json {
  name: Name,
  gap_m: Distance,                 // between one group and the next
  drum_distance_m: Distance = 30,  // Horses that are this near to drums, or nearer, get a warning.
}

pub data Parade is Json, Row {
  id: Id<Parades>,
  name: Name,
  gap_m: Distance,
  drum_distance_m: Distance,
}

pub fn find(edit tx: Tx, id: Id<Parades>) -> Parade {
  error.found(tx.find<Parade>(access.parades(), id))
}

fn list_parades(_: Member, paging: Paging) -> Page<Parade> {
  db.page<Parade>(access.parades(), "id", paging.page())
}

fn add_parade(marshal: Marshal, edit tx: Tx, new: Settings) -> Created<Parade> {
  Created(row.required(tx.execute_one<Parade>("""
    insert into {access.editable_parades(marshal)} (name, gap_m, drum_distance_m)
    values ({new.name}, {new.gap_m}, {new.drum_distance_m}) returning *
    """)))
}

fn show_parade(_: Member, edit tx: Tx, id: Id<Parades>) -> Parade { find(edit tx, id) }

fn change_parade(
  marshal: Marshal,
  edit tx: Tx,
  id: Id<Parades>,
  patch: http.Patch<Settings>,
) -> Parade {
  before = find(edit tx, id)
  Settings { name, gap_m, drum_distance_m } = patch.applied_to(Settings {
    name: before.name,
    gap_m: before.gap_m,
    drum_distance_m: before.drum_distance_m,
  })

  after = Parade { id, name, gap_m, drum_distance_m }
  tx.save(access.editable_parades(marshal), before, after)
  after
}
