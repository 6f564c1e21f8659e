// An objection is the body of a 409 that tells a marshal which promises stand in a call's way. It
// has an error's fields, but a handler returns it and doesn't fail with it. That's because an
// `error.Error` has no room for a chain, and its message is logged, so it mustn't name a group.
//
// The way that a route is added decides whether an idempotency key remembers its objection:
// - A change of band and a drop-out use `change`, which rolls back a 409. Nothing was saved, so the
//   key is still free, and a retry is judged again.
// - An accept has to save its refusal, and a late retry mustn't undo a later decision. So it uses
//   `change_then`, which commits the whole `Answer` under the key, yes or no, before it's sent.
import json { Json }
import server/http
import server/row_ids
import ./contradiction { cannot_all_be_kept }
import ./groups { Group }
import ./promises { Promise, can_all_be_kept }
import ./verdict

// The call's usual reply, or an objection.
pub type Answer<Done, Objection> = yes(Done) | no(Objection)
pub Answer<Done: Json, Objection: Json> is Json { is_saved = true }

pub Answer<Done: http.Reply, Objection: Json> is http.Reply {
  fn respond(take self) -> http.Response {
    match take self {
      :yes(done) => http.Reply.respond(done)
      :no(why) => http.json(409, json.encode(why))
    }
  }
}

pub data Contradiction is Json {
  error: Text,
  code: Text = "contradiction",
  conflicts_with: List<Promise>,
}

pub data BandPromised is Json { error: Text, code: Text = "band_promised" }

// `change` wants a row's id for any text that it might repeat, but it never repeats an objection.
pub Contradiction is row_ids.Searchable {
  skip error
  skip code
}

pub BandPromised is row_ids.Searchable {
  skip error
  skip code
}

pub fn to_wish(entered: [Group], promised: [Promise], wish: Promise) -> Contradiction? {
  // It only objects to a wish that can't be kept, and names promises that rule it out.
  claim (result is none) == can_all_be_kept(groups.ids(entered), promised + [wish])
  claim if result is some(why) {
    cannot_all_be_kept(why.conflicts_with + [wish])
      and every link in why.conflicts_with { promised.has(link) }
  }

  match verdict.judge(groups.ids(entered), promised, wish) {
    :fits(_) => none
    :conflicts_with(chain) => Contradiction {
      error: explain(entered, wish, chain),
      conflicts_with: chain,
    }
  }
}

fn explain(entered: [Group], wish: Promise, chain: [Promise]) -> Text {
  names = Map.of(entered, group => (group.id.value, copy group.entry.value.name))
  links =
    chain.map(link => "{names[link.group_id]} marches {link.kind.words} {names[link.other_id]}")
  wanted = "{names[wish.group_id]} can't march {wish.kind.words} {names[wish.other_id]}"
  "{wanted}, because {links.join(", and ")}."
}
