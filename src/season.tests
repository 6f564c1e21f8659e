// Draws a season's changes at random, and compares the server with the model after each one.
// season_calls.tests makes the calls, and season_model.tests says what they should lead to.
import json
import keys
import random { Rng }
import server/scenarios
import ./scene { add_parade, server_keys, with_server }
import ./season_calls { Outcome, Season, restart }
import ./season_model { Group, Kind, is_same_name, spellings }

with scenarios, Keys, keys.KeyChecks = server_keys()

// Bands are common, so that blocks get long.
fn pick_kind(edit rng: random.Rng) -> Kind {
  if rng.below(3) == 0 { :band } else { Kind.all[rng.below(4)] }
}

fn pick_override(edit rng: random.Rng) -> Bool? {
  if rng.below(2) == 0 { none } else { rng.below(2) == 0 }
}

fn pick_band(edit rng: Rng, others: [Group]) -> Int? {
  bands = others.filter(group => group.kind is :band)
  rng.choice(bands)?.id
}

// There are few names, so that they often change hands, and each has several spellings.
fn pick_name(edit rng: Rng, others: [Group]) -> Text {
  loop {
    name = spellings[rng.below(spellings.size)] + "{rng.below(6)}"
    if not others.any(group => is_same_name(group.name, name)) { return name }
  }
}

fn enter_at_random(edit season: Season, edit rng: Rng) -> Outcome {
  (kind, length_m, since_year) = (pick_kind(edit rng), 1 + rng.below(20), 1900 + rng.below(3))
  band_id = pick_band(edit rng, season.parade.groups)
  name = pick_name(edit season.name_rng, season.parade.groups)
  season.enter(name, kind, length_m, since_year, band_id)
}

// Returns the changed group, and the patch that changes it so.
fn pick_patch(edit rng: Rng, take group: Group, others: [Group]) -> (Group, Text) {
  var patch = json.object()
  match rng.below(4) {
    0 => {
      (group.length_m, group.since_year) = (1 + rng.below(20), 1900 + rng.below(3))
      patch = patch.put("length_m", group.length_m).put("since_year", group.since_year)
    }
    1 => {
      (group.has_horses, group.has_drums) = (pick_override(edit rng), pick_override(edit rng))
      patch = patch.put("has_horses", group.has_horses).put("has_drums", group.has_drums)
    }
    2 => {
      group.kind = pick_kind(edit rng)
      patch = patch.put("kind", group.kind.name)
    }
    else => {
      group.band_id = pick_band(edit rng, others)
      patch = patch.put("band_id", group.band_id)
    }
  }

  (group, patch.finish())
}

// A parade has three to five groups, so that requests often meet.
fn change_at_random(edit season: Season, edit rng: Rng) -> Outcome {
  if season.parade.groups.size < 3 { return enter_at_random(edit season, edit rng) }
  if not season.parade.requests.is_empty() and rng.below(2) == 0 {
    request = rng.below(season.parade.requests.size)
    return match rng.below(10) {
      0 => season.decline(request)
      1 | 2 => season.withdraw(request)
      3 | 4 => season.accept(request, has_key: false)
      else => season.accept(request, has_key: true)
    }
  }

  at = rng.below(season.parade.groups.size)
  group = season.parade.groups[at]
  match rng.below(24) {
    0..=7 =>
      season.ask(group.id, :ahead_of, season.parade.groups[rng.below(season.parade.groups.size)].id)
    8..=12 => season.ask(group.id, :directly_behind, group.band_id else return :skipped)
    13..=17 => {
      (changed, patch) =
        pick_patch(edit rng, group, season.parade.groups.filter(other => other != group))
      season.change_entry(at, changed, patch)
    }
    18..=20 => if season.parade.groups.size < 5 {
      enter_at_random(edit season, edit rng)
    } else {
      :skipped
    }
    21 => season.drop_out(at)
    22 => season.change_distances(rng.below(6), rng.below(30))
    else => restart()
  }
}

// There are two parades, so that one's groups or requests would be noticed in the other.
fn run_season(seed: u64, changes: Size) -> List<Outcome> {
  var rng = random.new(seed)
  var seasons = [seed, ~seed].map(each => Season { id: add_parade(), name_rng: random.new(each) })
  var outcomes = List<Outcome>()
  for turn in 0..changes {
    edit season = seasons[turn % 2]
    outcomes.push(change_at_random(edit season, edit rng))
    if turn % 7 == 0 {
      at = season.name_rng.below(season.parade.groups.size)
      others = season.parade.groups[..at] + season.parade.groups[at + 1..]
      name = pick_name(edit season.name_rng, others)
      outcomes.push(season.rename(at, name))
    }

    recent = season.keyed_accepts.last_items(11)
    if not recent.is_empty() { outcomes.push(season.retry(recent[turn % recent.size])) }
    season.expect_on_server()
    if rng.below(10) == 0 { outcomes.push(season.publish(rng.below(2) == 0)) }
  }

  for season in seasons { season.expect_every_edition() }

  outcomes
}

test "the server agrees with the model through a long season, which has every outcome" {
  set_time_limit(120s)
  with_server(() => {
    outcomes = run_season(11, 1500)
    expect Outcome.all.filter(outcome => not outcomes.has(outcome)) == []
  })
}

test "the server agrees with the model through any short season" (seed: u64) {
  set_time_limit(120s)
  with_server(() => _ = run_season(seed, 60))
}
