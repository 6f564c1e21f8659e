// Two sample parades, of five groups and of six. A group has the same id and entry in both.
import json
import sql { Sql }
import unicode
import server/db { Schema }
import server/test_db
import ./database
import ./main
import ./scene { entered, entry, publish_order }

pub const funken = 1
pub const reiter = 2
pub const wagen = 3
pub const kapelle = 4
pub const fanfaren = 5
pub const jecken = 6
pub const paenz = 7

const five_groups: List<Int> = [funken, kapelle, fanfaren, jecken, paenz]
pub const six_groups: List<Int> = [funken, reiter, wagen, kapelle, jecken, paenz]

// The name, kind, length and year of each, in the sequence of their ids.
const entries: List<(Text, Text, Int, Int)> = [
  ("Funken", "dancers", 12, 1823),
  ("Reiter", "riders", 15, 1902),
  ("Wagen", "float", 30, 1950),
  ("Kapelle", "band", 20, 1990),
  ("Fanfaren", "band", 16, 2000),
  ("Jecken", "dancers", 8, 2010),
  ("Pänz", "dancers", 10, 2020),
]

pub fn entry_of(id: Int, other_year: Int? = none) -> json.Writer {
  (name, kind, length_m, since_year) = entries[id - 1]
  entry(name, kind, length_m, other_year else since_year)
}

// The rows are there before the server starts, so that a parade can skip the ids that it lacks.
fn with_parade_of(ids: [Int], scene: fn()) {
  var inserts: List<Sql> = [
    "insert into parade (name, gap_m, drum_distance_m) values ('Zoch', 5, 30)",
    "select setval('parade_group_id_seq', {entries.size})",
  ]

  for id in ids {
    (name, kind, length_m, since_year) = entries[id - 1]
    band_id = if [jecken, paenz].has(id) { some(kapelle) } else { none }
    inserts.push("""
      insert into parade_group (id, parade_id, name, name_key, kind, length_m, since_year, band_id)
      values ({id}, 1, {name}, {unicode.name_key(name)}, {kind}, {length_m}, {since_year}, {band_id})
      """)
  }

  test_db.run(main.main, database.Migrations.steps, inserts: inserts, scene)
}

pub fn with_five_groups(scene: fn()) { with_parade_of(five_groups, scene) }
pub fn with_six_groups(scene: fn()) { with_parade_of(six_groups, scene) }

// The parade of six, once it's been published.
pub fn with_first_edition(scene: fn()) {
  with_six_groups(() => {
    expect publish_order().status() == 201
    scene()
  })
}

// A late entry that's older than any of the others.
pub fn enter_garde() -> Int { entered(1, entry("Garde", "dancers", 10, 1800)) }
