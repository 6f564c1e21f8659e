// Draws a season's changes at random, and compares the server with the model after each one.
// season_calls.tests makes the calls, and season_model.tests says what they should lead to.
import json
import keys
import random { Rng }
import server/scenarios
import ./scene { add_parade, server_keys, with_server }
import ./season_calls { Outcome, Season, restart }
import ./season_model { Group, Kind, is_same_name, spellings }

with scenarios, Keys, keys.KeyChecks = server_keys()

// Each is drawn in proportion to its weight. Asks and accepts outweigh what undoes them, so that
// promises pile up.
table Change       | weight: Size {
  enter            | 3
  rename           | 7
  change_entry     | 5
  drop_out         | 1
  ask_ahead        | 8
  ask_behind       | 5
  accept           | 5
  accept_under_key | 12
  decline          | 3
  withdraw         | 5
  change_distances | 1
  publish          | 5
  restart          | 1
}

const weighted_changes: List<Change> =
  Change.all.flat_map(change => List.filled(change.weight, change))

// Bands are common, so that blocks get long.
fn pick_kind(edit rng: random.Rng) -> Kind {
  if rng.below(3) == 0 { :band } else { Kind.all[rng.below(4)] }
}

fn pick_override(edit rng: random.Rng) -> Bool? {
  if rng.below(2) == 0 { none } else { rng.below(2) == 0 }
}

fn pick_band(edit rng: Rng, others: [Group]) -> Int? {
  bands = others.filter(group => group.kind is :band)
  rng.choice(bands)?.id
}

// There are few names, so that they often change hands, and each has several spellings.
fn pick_name(edit rng: Rng, others: [Group]) -> Text {
  loop {
    name = spellings[rng.below(spellings.size)] + "{rng.below(6)}"
    if not others.any(group => is_same_name(group.name, name)) { return name }
  }
}

fn enter_at_random(edit season: Season, edit rng: Rng) -> Outcome {
  (kind, length_m, since_year) = (pick_kind(edit rng), 1 + rng.below(20), 1900 + rng.below(3))
  band_id = pick_band(edit rng, season.parade.groups)
  name = pick_name(edit rng, season.parade.groups)
  season.enter(name, kind, length_m, since_year, band_id)
}

// Returns the changed group, and the patch that changes it so.
fn pick_patch(edit rng: Rng, take group: Group, others: [Group]) -> (Group, Text) {
  var patch = json.object()
  match rng.below(4) {
    0 => {
      (group.length_m, group.since_year) = (1 + rng.below(20), 1900 + rng.below(3))
      patch = patch.put("length_m", group.length_m).put("since_year", group.since_year)
    }
    1 => {
      (group.has_horses, group.has_drums) = (pick_override(edit rng), pick_override(edit rng))
      patch = patch.put("has_horses", group.has_horses).put("has_drums", group.has_drums)
    }
    2 => {
      group.kind = pick_kind(edit rng)
      patch = patch.put("kind", group.kind.name)
    }
    else => {
      group.band_id = pick_band(edit rng, others)
      patch = patch.put("band_id", group.band_id)
    }
  }

  (group, patch.finish())
}

// A parade has three to five groups, so that requests often meet. Returns none if the change that
// was drawn isn't possible now.
fn change_at_random(edit season: Season, edit rng: Rng) -> Outcome? {
  (groups, requests) = (season.parade.groups, season.parade.requests)
  if groups.size < 3 { return enter_at_random(edit season, edit rng) }

  at = rng.below(groups.size)
  (group, others) = (groups[at], groups[..at] + groups[at + 1..])
  request: Size? = if requests.is_empty() { none } else { rng.below(requests.size) }
  match weighted_changes[rng.below(weighted_changes.size)] {
    :enter => if groups.size < 5 { enter_at_random(edit season, edit rng) } else { none }
    :rename => season.rename(at, pick_name(edit rng, others))
    :change_entry => {
      (changed, patch) = pick_patch(edit rng, group, others)
      season.change_entry(at, changed, patch)
    }
    :drop_out => season.drop_out(at)
    :ask_ahead => season.ask(group.id, :ahead_of, others[rng.below(others.size)].id)
    :ask_behind => season.ask(group.id, :directly_behind, try group.band_id)
    :accept => season.accept(try request, has_key: false)
    :accept_under_key => season.accept(try request, has_key: true)
    :decline => season.decline(try request)
    :withdraw => season.withdraw(try request)
    :change_distances => season.change_distances(rng.below(6), rng.below(30))
    :publish => season.publish(keep_sequence: rng.below(2) == 0)
    :restart => restart()
  }
}

// Older accepts are mostly of requests that have gone, where a retry has no decision to undo.
const accepts_worth_retrying = 11

fn retry_at_random(season: Season, edit rng: Rng) -> Outcome? {
  season.retry(try rng.choice(season.keyed_accepts.last_items(accepts_worth_retrying)))
}

// There are two parades, so that one's groups or requests would be noticed in the other.
fn run_season(seed: u64, changes: Size) -> List<Outcome> {
  var rng = random.new(seed)
  var seasons = List.filled_by(2, _ => Season { id: add_parade() })
  var outcomes = List<Outcome>(), made = 0
  while made < changes {
    edit season = seasons[made % seasons.size]
    outcomes.push(change_at_random(edit season, edit rng) else continue)
    made += 1

    // A retry mustn't undo any change, so one follows each, and the same comparison covers both.
    if retry_at_random(season, edit rng) is some(outcome) { outcomes.push(outcome) }
    season.expect_on_server()
  }

  for season in seasons { season.expect_every_edition() }

  outcomes
}

// A few outcomes are rare, so if you change what's drawn, you may need another seed to reach them.
test "the server agrees with the model through a long season, which has every outcome" {
  set_time_limit(120s)
  with_server(() => {
    outcomes = run_season(12, 1_700)
    expect Outcome.all.filter(outcome => not outcomes.has(outcome)) == []
  })
}

test "the server agrees with the model through any short season" (seed: u64) {
  set_time_limit(120s)
  with_server(() => _ = run_season(seed, 70))
}
