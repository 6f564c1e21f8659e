// An objection tells a marshal which promises stand in the way of a call. It's the body of a 409.
import json { Json }
import server/row_ids
import ./groups { Group }
import ./promises { Promise }
import ./verdict

// It has the fields that every error has, and the chain.
pub data Contradiction is Json {
  error: Text,
  code: Text = "contradiction",
  conflicts_with: List<Promise>,
}

// A change of band that's refused with one isn't kept for a repeat.
pub Contradiction is row_ids.Searchable {
  skip error
  skip code
}

// Returns none if the wish can be kept along with the promises.
pub fn to_wish(entered: [Group], promised: [Promise], wish: Promise) -> Contradiction? {
  match verdict.judge(entered.map(group => group.id.value), promised, wish) {
    :fits(_) => none
    :conflicts_with(chain) => Contradiction {
      error: explain(entered, wish, chain),
      conflicts_with: chain,
    }
  }
}

fn explain(entered: [Group], wish: Promise, chain: [Promise]) -> Text {
  names = Map.of(entered, group => (group.id.value, copy group.entry.value.name))
  links =
    chain.map(link => "{names[link.group_id]} marches {link.kind.words} {names[link.other_id]}")
  wanted = "{names[wish.group_id]} can't march {wish.kind.words} {names[wish.other_id]}"
  "{wanted}, because {links.join(", and ")}."
}
