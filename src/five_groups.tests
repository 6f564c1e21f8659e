// The parade of five groups, two of them bands, that several tickets' cases start from.
import ./scene { add_parade, entered, entry, with_server }

pub const funken = 1
pub const kapelle = 2
pub const fanfaren = 3
pub const jecken = 4
pub const paenz = 5

pub fn with_five_groups(scene: fn()) {
  with_server(() => {
    parade = add_parade()
    expect entered(parade, entry("Funken", "dancers", 12, 1823)) == funken
    expect entered(parade, entry("Kapelle", "band", 20, 1990)) == kapelle
    expect entered(parade, entry("Fanfaren", "band", 16, 2000)) == fanfaren
    expect entered(parade, entry("Jecken", "dancers", 8, 2010).put("band_id", kapelle)) == jecken
    expect entered(parade, entry("Pänz", "dancers", 10, 2020).put("band_id", kapelle)) == paenz
    scene()
  })
}
