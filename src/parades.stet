// A marshal sets up each parade.
import json { Json }
import sql { Row }
import server/db { Tx }
import server/http { Created }
import server/row
import server/row_ids { Id }
import server/verbs { Verbs }
import ./access { Marshal, Parades }
import ./values { Distance, Name }

pub fn add_routes(edit router: http.Router<Text>) { router.change("POST /parades", add_parade) }

data Settings is Json {
  name: Name,
  gap_m: Distance,                 // between one group and the next
  drum_distance_m: Distance = 30,  // Horses that are this near to drums, or nearer, get a warning.
}

data Parade is Json, Row { id: Id<Parades>, name: Name, gap_m: Distance, drum_distance_m: Distance }

fn add_parade(marshal: Marshal, edit tx: Tx, new: Settings) -> Created<Parade> {
  Created(row.required(tx.execute_one<Parade>("""
    insert into {access.editable_parades(marshal)} (name, gap_m, drum_distance_m)
    values ({new.name}, {new.gap_m}, {new.drum_distance_m}) returning *
    """)))
}
