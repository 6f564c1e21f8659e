// Two sample parades, of five groups and of six. A group has the same id and entry in both.
import json
import ./scene { add_parade, drop_out, entered, entry, publish_order, with_server }

pub const funken = 1
pub const reiter = 2
pub const wagen = 3
pub const kapelle = 4
pub const fanfaren = 5
pub const jecken = 6
pub const paenz = 7

const five_groups: List<Int> = [funken, kapelle, fanfaren, jecken, paenz]
pub const six_groups: List<Int> = [funken, reiter, wagen, kapelle, jecken, paenz]

// The name, kind, length and year of each, in the sequence of their ids.
const entries: List<(Text, Text, Int, Int)> = [
  ("Funken", "dancers", 12, 1823),
  ("Reiter", "riders", 15, 1902),
  ("Wagen", "float", 30, 1950),
  ("Kapelle", "band", 20, 1990),
  ("Fanfaren", "band", 16, 2000),
  ("Jecken", "dancers", 8, 2010),
  ("Pänz", "dancers", 10, 2020),
]

pub fn entry_of(id: Int, other_year: Int? = none) -> json.Writer {
  (name, kind, length_m, since_year) = entries[id - 1]
  entry(name, kind, length_m, other_year else since_year)
}

// The server numbers the groups, so all are entered, and those that aren't wanted drop out.
fn with_parade_of(wanted: [Int], scene: fn()) {
  with_server(() => {
    parade = add_parade()
    for id in 1..=entries.size {
      band_id = if [jecken, paenz].has(id) { some(kapelle) } else { none }
      expect entered(parade, entry_of(id).put("band_id", band_id)) == id
      if not wanted.has(id) { drop_out(id) }
    }

    scene()
  })
}

pub fn with_five_groups(scene: fn()) { with_parade_of(five_groups, scene) }
pub fn with_six_groups(scene: fn()) { with_parade_of(six_groups, scene) }

// The parade of six, once it's been published.
pub fn with_first_edition(scene: fn()) {
  with_six_groups(() => {
    expect publish_order().status() == 201
    scene()
  })
}

// A late entry that's older than any of the others.
pub fn enter_garde() -> Int { entered(1, entry("Garde", "dancers", 10, 1800)) }
