// The parade of six groups that the tickets' cases start from.
import ./scene { add_parade, asked, decide, entered, entry, marshal, publish_order, with_server }

// In the sequence in which they're entered.
pub table Society | title: Str | kind: Str | length_m: Int | since_year: Int {
  funken          | "Funken"   | "dancers" | 12            | 1823
  reiter          | "Reiter"   | "riders"  | 15            | 1902
  wagen           | "Wagen"    | "float"   | 30            | 1950
  kapelle         | "Kapelle"  | "band"    | 20            | 1990
  jecken          | "Jecken"   | "dancers" | 8             | 2010
  paenz           | "Pänz"     | "dancers" | 10            | 2020
}

pub fn Society.id(self) -> Int { Int(self) + 1 }

pub fn with_six_societies(scene: fn()) {
  with_server(() => {
    parade = add_parade()
    for society in Society.all {
      body = entry(society.title, society.kind, society.length_m, society.since_year)
        .put("band_id", if society is :paenz { some(Society.kapelle.id()) } else { none })
      expect entered(parade, body) == society.id()
    }

    scene()
  })
}

// Makes the request and accepts it. Returns its id.
pub fn promise(asker: Society, kind: Str, other: Society) -> ignorable Int {
  id = asked(asker.id(), kind, other.id())
  expect decide(id, "accept").status() == 200
  id
}

// They're older than any of the six.
pub fn enter_garde() -> Int { entered(1, entry("Garde", "dancers", 10, 1800)) }

pub fn drop_out(society: Society) {
  expect marshal().delete("/groups/{society.id()}").status() == 204
}

pub fn change_entry(society: Society, patch: Str) {
  expect marshal().patch("/groups/{society.id()}", patch).status() == 200
}

pub fn change_settings(patch: Str) { expect marshal().patch("/parades/1", patch).status() == 200 }

pub fn with_first_edition(scene: fn()) {
  with_six_societies(() => {
    expect publish_order().status() == 201
    scene()
  })
}
