// Runs a season's changes on the server and on plain lists, and compares the two after each one.
// The lists' answers come from the model that tries every order.
import json { Json }
import keys
import random
import server/scenarios { Reply, kill, start }
import ./model
import ./promises { Promise, RequestKind }
import ./scene {
  accept_under, add_parade, ask, change_entry, decide, drop_out, enter, entered, entry, marshal,
  publish_order, server_keys, with_server,
}

with scenarios, Keys, keys.KeyChecks = server_keys()

type Kind = band | dancers | riders | float
type Status = pending | accepted | refused | declined

data Group {
  id: Int,
  name: Text,
  kind: Kind,
  length_m: Int,
  since_year: Int,
  band_id: Int?,
  has_horses: Bool? = none,
  has_drums: Bool? = none,
}

data Request is Json { id: Int, group_id: Int, kind: RequestKind, other_id: Int, status: Status }

data KeyedAccept { key: Text, request_id: Int, reply: Reply }

data Parade {
  id: Int,
  name_rng: random.Rng,
  gap_m: Int = 5,
  drum_distance_m: Int = 30,
  groups: List<Group> = [],
  requests: List<Request> = [],
  editions: List<Edition> = [],
  keyed_accepts: List<KeyedAccept> = [],
}

// ## What the server should show

data Place {
  position: Int,
  group_id: Int,
  assembly_point_m: Int,
  length_m: Int,
  possible_positions: List<Int>,
}

data Warning { horses_id: Int, drums_id: Int, distance_m: Int }

data Order is Json {
  groups: List<Place>,
  blocks: List<List<Int>>,
  length_m: Int,
  warnings: List<Warning>,
}

fn Request.as_promise(self) -> Promise {
  Promise { request_id: @id, group_id: @group_id, kind: @kind, other_id: @other_id }
}

fn Parade.promised(self) -> List<Promise> {
  @requests.filter(request => request.status is :accepted).map(request => request.as_promise())
}

fn Parade.by_seniority(self) -> List<Int> {
  @groups.sorted_by(group => (group.since_year, group.id)).map(group => group.id)
}

fn Parade.order(self, ranked: [Int]) -> Order {
  promised = @promised()
  valid = model.valid_orders(@by_seniority(), promised)
  best = model.most_senior(valid, ranked) else panic("the promises disagree")
  in_order = @groups.sorted_by(group => best.find(group.id) else panic("an order has every group"))

  var order = Order { groups: [], blocks: [], length_m: 0, warnings: @warnings(in_order) }
  for at, group in in_order {
    if at > 0 { order.length_m += @gap_m }
    order.groups.push(Place {
      position: at + 1,
      group_id: group.id,
      assembly_point_m: order.length_m,
      length_m: group.length_m,
      possible_positions: List
        .filled_by(best.size, index => index + 1)
        .filter(n => valid.any(other => other[n - 1] == group.id)),
    })

    order.length_m += group.length_m

    if not promised.any(
      promise => promise.kind is :directly_behind and promise.group_id == group.id
    ) {
      order.blocks.push([])
    }

    order.blocks[order.blocks.size - 1].push(group.id)
  }

  order
}

fn Parade.warnings(self, in_order: [Group]) -> List<Warning> {
  var found = List<Warning>()
  for here, horses in in_order {
    if not (horses.has_horses else (horses.kind is :riders)) { continue }
    for there, drums in in_order {
      if here == there or not (drums.has_drums else (drums.kind is :band)) { continue }
      between = in_order[min(here, there) + 1..max(here, there)]
      distance_m = @gap_m + between.sum(group => group.length_m + @gap_m)
      if distance_m <= @drum_distance_m {
        found.push(Warning { horses_id: horses.id, drums_id: drums.id, distance_m })
      }
    }
  }

  found
}

fn Parade.expect_on_server(self) {
  listed = marshal().get("/parades/{@id}/requests").json_at("items")
  expect json.decode<List<Request>>(listed) == @requests
  expect json.decode<Order>(marshal().get("/parades/{@id}/order").body) == @order(@by_seniority())

  published = marshal().get("/parades/{@id}/published")
  if @editions.last() is some(edition) {
    expect json.decode<Standing>(published.body) == @standing(edition)
  } else {
    expect published.text_at("code") == "not_published"
  }
}

// ## What it should publish

data FixedPlace { position: Int, group_id: Int, name: Text, assembly_point_m: Int, length_m: Int }
data Whereabouts { position: Int, assembly_point_m: Int }
data Move { group_id: Int, was: Whereabouts?, now: Whereabouts? }

data Edition is Json {
  number: Int,
  groups: List<FixedPlace>,
  length_m: Int,
  warnings: List<Warning>,
  changes: List<Move>,
}

data Standing is Json {
  edition: Edition,
  dropped_out: List<Int>,
  unplaced: List<Int>,
  misnamed: List<Int>,
  broken_requests: List<Int>,
  too_long: List<Int>,
  new_warnings: List<Warning>,
  stands: Bool,
}

fn whereabouts(places: [FixedPlace], id: Int) -> Whereabouts? {
  place = try places.first_where(each => each.group_id == id)
  Whereabouts { position: place.position, assembly_point_m: place.assembly_point_m }
}

fn is_same_name(a: Str, b: Str) -> Bool { a.trim().replace("Ä", "ä") == b.trim().replace("Ä", "ä") }

fn Parade.name_of(self, id: Int) -> Text? { @groups.first_where(group => group.id == id)?.name }

fn Parade.misnamed(self, places: [FixedPlace]) -> List<Int> {
  remaining = @groups.filter(group => whereabouts(places, group.id) is not none)
  remaining
    .filter(group => {
      places.any(place => is_same_name(place.name, group.name) and place.group_id != group.id)
    })
    .map(group => group.id)
}

// The position of the dropped-out group whose name this one has, if it has none of its own.
fn Parade.inherited_position(self, places: [FixedPlace], id: Int) -> Int? {
  name = try @name_of(id)
  namesake = try places.first_where(place => is_same_name(place.name, name))
  if whereabouts(places, id) is not none or @name_of(namesake.group_id) is not none { return none }
  namesake.position
}

fn Parade.next_edition(self, keep_sequence: Bool) -> Edition {
  before: List<FixedPlace> = @editions.last()?.groups else []
  var ranked = @by_seniority()
  if keep_sequence {
    ranked.sort_by(
      id => whereabouts(before, id)?.position
        else @inherited_position(before, id)
        else Int.max_value()
    )
  }

  order = @order(ranked)
  groups = order.groups.map(place => FixedPlace {
    position: place.position,
    group_id: place.group_id,
    name: @name_of(place.group_id) else panic("an order only has entered groups"),
    assembly_point_m: place.assembly_point_m,
    length_m: place.length_m,
  })

  var changes = List<Move>()
  for place in (before + groups).sorted_by(each => each.group_id) {
    (was, now) = (whereabouts(before, place.group_id), whereabouts(groups, place.group_id))
    if was != now or @misnamed(before).has(place.group_id) {
      changes.push_unique(Move { group_id: place.group_id, was, now })
    }
  }

  Edition {
    number: @editions.size + 1,
    groups,
    length_m: order.length_m,
    warnings: order.warnings,
    changes,
  }
}

fn Parade.standing(self, edition: Edition) -> Standing {
  var remaining = List<Group>()
  var points = List<Int>()
  var dropped_out = List<Int>()
  var too_long = List<Int>()
  for place in edition.groups {
    if @groups.first_where(each => each.id == place.group_id) is some(group) {
      remaining.push(group)
      points.push(place.assembly_point_m)
    } else {
      dropped_out.push(place.group_id)
    }
  }

  for at in 1..remaining.size {
    left_m = points[at] - points[at - 1] - remaining[at - 1].length_m
    if left_m < @gap_m { too_long.push(remaining[at - 1].id) }
  }

  unplaced = @groups.filter(group => not remaining.has(group)).map(group => group.id)
  broken = @promised().filter(promise => {
    unplaced.has(promise.group_id)
      or unplaced.has(promise.other_id)
      or not model.is_kept(remaining.map(group => group.id), promise)
  })

  new_warnings = @warnings(remaining).filter(needed => {
    given = edition.warnings.filter(
      each => (each.horses_id, each.drums_id) == (needed.horses_id, needed.drums_id)
    )
    given.is_empty() or given[0].distance_m > needed.distance_m
  })

  misnamed = @misnamed(edition.groups)
  Standing {
    edition,
    dropped_out: dropped_out.sorted(),
    unplaced,
    misnamed,
    broken_requests: broken.map(promise => promise.request_id),
    too_long: too_long.sorted(),
    new_warnings,
    stands: unplaced.size + misnamed.size + broken.size + too_long.size + new_warnings.size == 0,
  }
}

// ## Changes
// Each makes one call, and says how it turned out.

type Outcome =
  | skipped
  | entered
  | renamed
  | misnamed
  | entry_changed
  | entry_is_bound
  | request_moved
  | promise_moved
  | request_reopened
  | band_refused
  | band_promised
  | dropped_out
  | dropped_out_with_promises
  | asked
  | asked_twice
  | accepted
  | accepted_after_refusal
  | refused
  | retried
  | retried_after_decline
  | retried_once_gone
  | declined
  | already_promised
  | withdrawn
  | promise_withdrawn
  | distances_changed
  | restarted
  | published
  | published_against_seniority
  | published_with_inherited_rank
  | unchanged

fn Parade.pick_band(self, edit rng: random.Rng, own_id: Int?) -> Int? {
  bands = @groups.filter(group => group.kind is :band and group.id != own_id)
  rng.choice(bands)?.id
}

// Bands are common, so that blocks get long.
fn pick_kind(edit rng: random.Rng) -> Kind {
  if rng.below(3) == 0 { :band } else { Kind.all[rng.below(4)] }
}

fn pick_override(edit rng: random.Rng) -> Bool? {
  if rng.below(2) == 0 { none } else { rng.below(2) == 0 }
}

// There are few names, so that they often change hands, and each has several spellings.
fn Parade.pick_name(edit self, own_id: Int?) -> Text {
  loop {
    name = ["ä", "Ä", " ä"][@name_rng.below(3)] + "{@name_rng.below(6)}"
    if @groups.all(group => group.id == own_id or not is_same_name(group.name, name)) {
      return name
    }
  }
}

fn Parade.rename_one(edit self) -> Outcome {
  at = @name_rng.below(@groups.size)
  id = @groups[at].id
  @groups[at].name = @pick_name(id)
  change_entry(id, json.object().put("name", @groups[at].name).finish())
  if @editions.last() is some(last) and @misnamed(last.groups).has(id) {
    :misnamed
  } else {
    :renamed
  }
}

fn Parade.enter(edit self, edit rng: random.Rng) -> Outcome {
  (kind, length_m, since_year) = (pick_kind(edit rng), 1 + rng.below(20), 1900 + rng.below(3))
  band_id = @pick_band(edit rng, none)
  name = @pick_name(none)
  id = entered(@id, entry(name, kind.name, length_m, since_year).put("band_id", band_id))
  @groups.push(Group { id, name, kind, length_m, since_year, band_id })
  :entered
}

fn Parade.change_entry(edit self, edit rng: random.Rng, at: Size) -> Outcome {
  var group = copy @groups[at], patch = json.object()
  match rng.below(4) {
    0 => {
      (group.length_m, group.since_year) = (1 + rng.below(20), 1900 + rng.below(3))
      patch = patch.put("length_m", group.length_m).put("since_year", group.since_year)
    }
    1 => {
      (group.has_horses, group.has_drums) = (pick_override(edit rng), pick_override(edit rng))
      patch = patch.put("has_horses", group.has_horses).put("has_drums", group.has_drums)
    }
    2 => {
      group.kind = pick_kind(edit rng)
      patch = patch.put("kind", group.kind.name)
    }
    else => {
      group.band_id = @pick_band(edit rng, group.id)
      patch = patch.put("band_id", group.band_id)
    }
  }

  reply = marshal().patch("/groups/{group.id}", patch.finish())
  is_missed_as_band = group.kind is not :band and @groups.any(other => other.band_id == group.id)
  outcome: Outcome = if is_missed_as_band { :entry_is_bound } else { @follow_band(group, reply) }
  is_saved = outcome is not :entry_is_bound | :band_refused
  expect reply.status() == if is_saved { 200 } else { 409 }
  if is_saved { @groups[at] = group }
  outcome
}

// What a changed entry does to the group's request to march directly behind its band.
fn Parade.follow_band(edit self, group: Group, reply: Reply) -> Outcome {
  at = @requests.find_where(made => made.group_id == group.id and made.kind is :directly_behind)
    else return :entry_changed
  band_id = group.band_id else return :entry_is_bound
  if band_id == @requests[at].other_id { return :entry_changed }

  moved = Request { ..@requests[at], other_id: band_id }
  (wish, others) = (moved.as_promise(), @promised().filter(other => other.request_id != moved.id))
  if moved.status is :accepted and model.valid_orders(@by_seniority(), others + [wish]).is_empty() {
    @expect_chain(reply, others, wish)
    return :band_refused
  }

  @requests[at] = moved
  match moved.status {
    :pending => :request_moved
    :accepted => :promise_moved
    :refused | :declined => {
      @requests[at].status = :pending
      :request_reopened
    }
  }
}

fn Parade.expect_chain(self, reply: Reply, promised: [Promise], wish: Promise) {
  expect reply.status() == 409
  chain = json.decode<List<Promise>>(reply.json_at("conflicts_with"))
  expect chain.all(link => promised.has(link))
  expect model.valid_orders(@by_seniority(), chain + [wish]).is_empty()
}

fn Parade.drop_out(edit self, at: Size) -> Outcome {
  (id, promises_before) = (@groups[at].id, @promised().size)
  reply = marshal().delete("/groups/{id}")
  if @promised().any(promise => promise.kind is :directly_behind and promise.other_id == id) {
    expect reply.status() == 409 and reply.text_at("code") == "band_promised"
    return :band_promised
  }

  expect reply.status() == 204
  _ = @groups.remove(at)
  @requests.retain(request => request.group_id != id and request.other_id != id)
  for edit group in @groups {
    if group.band_id == id { group.band_id = none }
  }

  if @promised().size < promises_before { :dropped_out_with_promises } else { :dropped_out }
}

fn Parade.ask(edit self, group_id: Int, kind: RequestKind, other_id: Int) -> Outcome {
  if group_id == other_id { return :skipped }
  reply = ask(marshal(), group_id, kind.name, other_id)
  if @requests.any(
    made => (made.group_id, made.kind, made.other_id) == (group_id, kind, other_id)
  ) {
    expect reply.text_at("code") == "already_asked"
    return :asked_twice
  }

  @requests.push(Request { id: reply.int_at("id"), group_id, kind, other_id, status: :pending })
  :asked
}

fn Parade.send_accept(edit self, request_id: Int, has_key: Bool) -> Reply {
  if not has_key { return decide(request_id, "accept") }
  key = "{@id}-{@keyed_accepts.size}"
  reply = accept_under(key, request_id)
  @keyed_accepts.push(KeyedAccept { key, request_id, reply })
  reply
}

fn Parade.accept(edit self, at: Size, has_key: Bool) -> Outcome {
  (wish, promised) = (@requests[at].as_promise(), @promised())
  reply = @send_accept(wish.request_id, has_key)
  if not model.valid_orders(@by_seniority(), promised + [wish]).is_empty() {
    expect reply.status() == 200
    was = replace(edit @requests[at].status, :accepted)
    return if was is :refused { :accepted_after_refusal } else { :accepted }
  }

  @expect_chain(reply, promised, wish)
  @requests[at].status = :refused
  :refused
}

// Whatever has happened since, it gets the first reply and changes nothing.
fn Parade.retry(self, first: KeyedAccept) -> Outcome {
  reply = accept_under(first.key, first.request_id)
  expect (reply.status(), reply.body) == (first.reply.status(), first.reply.body)
  request =
    @requests.first_where(made => made.id == first.request_id) else return :retried_once_gone
  if request.status is :declined { :retried_after_decline } else { :retried }
}

fn Parade.decline(edit self, at: Size) -> Outcome {
  is_promised = @requests[at].status is :accepted
  expect decide(@requests[at].id, "decline").status() == if is_promised { 409 } else { 200 }
  if is_promised { return :already_promised }
  @requests[at].status = :declined
  :declined
}

fn Parade.withdraw(edit self, at: Size) -> Outcome {
  request = @requests.remove(at)
  expect marshal().delete("/requests/{request.id}").status() == 204
  if request.status is :accepted { :promise_withdrawn } else { :withdrawn }
}

fn Parade.change_distances(edit self, gap_m: Int, drum_distance_m: Int) -> Outcome {
  (@gap_m, @drum_distance_m) = (gap_m, drum_distance_m)
  patch = json.object().put("gap_m", gap_m).put("drum_distance_m", drum_distance_m).finish()
  expect marshal().patch("/parades/{@id}", patch).status() == 200
  :distances_changed
}

fn Parade.publish(edit self, keep_sequence: Bool) -> Outcome {
  reply = publish_order(@id, json.object().put("keep_sequence", keep_sequence).finish())
  next = @next_edition(keep_sequence)
  if @editions.last() is some(last)
      and last.groups == next.groups
      and last.warnings == next.warnings {
    expect reply.text_at("code") == "unchanged"
    return :unchanged
  }

  expect json.decode<Edition>(reply.body) == next and @standing(next).stands
  is_by_seniority = next == @next_edition(false)
  has_inherited = keep_sequence
    and @editions.last() is some(last)
    and @groups.any(group => @inherited_position(last.groups, group.id) is not none)
  @editions.push(next)
  if has_inherited { return :published_with_inherited_rank }
  if is_by_seniority { :published } else { :published_against_seniority }
}

// A parade has three to five groups, so that requests often meet.
fn Parade.change_at_random(edit self, edit rng: random.Rng) -> Outcome {
  if @groups.size < 3 { return @enter(edit rng) }
  if not @requests.is_empty() and rng.below(2) == 0 {
    request = rng.below(@requests.size)
    return match rng.below(10) {
      0 => @decline(request)
      1 | 2 => @withdraw(request)
      3 | 4 => @accept(request, has_key: false)
      else => @accept(request, has_key: true)
    }
  }

  at = rng.below(@groups.size)
  group = @groups[at]
  match rng.below(24) {
    0..=7 => @ask(group.id, :ahead_of, @groups[rng.below(@groups.size)].id)
    8..=12 => @ask(group.id, :directly_behind, group.band_id else return :skipped)
    13..=17 => @change_entry(edit rng, at)
    18..=20 => if @groups.size < 5 { @enter(edit rng) } else { :skipped }
    21 => @drop_out(at)
    22 => @change_distances(rng.below(6), rng.below(30))
    else => {
      kill()
      start([])
      :restarted
    }
  }
}

// There are two parades, so that one's groups or requests would be noticed in the other.
fn run_season(seed: u64, changes: Size) -> List<Outcome> {
  var rng = random.new(seed)
  var parades = [seed, ~seed].map(each => Parade { id: add_parade(), name_rng: random.new(each) })
  var outcomes = List<Outcome>()
  for turn in 0..changes {
    edit parade = parades[turn % 2]
    outcomes.push(parade.change_at_random(edit rng))
    if turn % 7 == 0 { outcomes.push(parade.rename_one()) }
    recent = parade.keyed_accepts.last_items(11)
    if not recent.is_empty() { outcomes.push(parade.retry(recent[turn % recent.size])) }
    parade.expect_on_server()
    if rng.below(10) == 0 { outcomes.push(parade.publish(rng.below(2) == 0)) }
  }

  for parade in parades {
    for edition in parade.editions {
      stored = marshal().get("/parades/{parade.id}/editions/{edition.number}")
      expect json.decode<Edition>(stored.body) == edition
    }
  }

  outcomes
}

test "the server agrees with the model through a long season, which has every outcome" {
  set_time_limit(120s)
  with_server(() => {
    outcomes = run_season(11, 1500)
    expect Outcome.all.filter(outcome => not outcomes.has(outcome)) == []
  })
}

test "the server agrees with the model through any short season" (seed: u64) {
  set_time_limit(120s)
  with_server(() => _ = run_season(seed, 60))
}
