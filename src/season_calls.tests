// The calls of a season. Each is made on the server and on the model, expects the reply that the
// model predicts, and says how it turned out.
import json
import server/scenarios { Reply, kill, start }
import ./model
import ./promises { Promise, RequestKind }
import ./scene {
  accept_under, ask, change_entry, decide, entered, entry, marshal, publish_order, try_change_entry,
}
import ./season_model { Edition, Group, Kind, Order, Parade, Request, Standing }

pub data KeyedAccept { key: Text, request_id: Int, reply: Reply }

// One parade on the server, and the model of it.
pub data Season { id: Int, parade: Parade = Parade {}, keyed_accepts: List<KeyedAccept> = [] }

pub type Outcome =
  | entered
  | renamed
  | misnamed
  | entry_changed
  | entry_is_bound
  | request_moved
  | promise_moved
  | request_reopened
  | band_refused
  | band_promised
  | dropped_out
  | dropped_out_with_promises
  | asked
  | asked_twice
  | accepted
  | accepted_after_refusal
  | refused
  | retried
  | retried_after_decline
  | retried_once_gone
  | declined
  | already_promised
  | withdrawn
  | promise_withdrawn
  | distances_changed
  | restarted
  | published
  | published_against_seniority
  | published_with_inherited_rank
  | unchanged

// ## Groups

pub fn Season.enter(
  edit self,
  name: Str,
  kind: Kind,
  length_m: Int,
  since_year: Int,
  band_id: Int?,
) -> Outcome {
  id = entered(@id, entry(name, kind.name, length_m, since_year).put("band_id", band_id))
  @parade.groups.push(Group { id, name, kind, length_m, since_year, band_id })
  :entered
}

pub fn Season.rename(edit self, at: Size, name: Str) -> Outcome {
  id = @parade.groups[at].id
  change_entry(id, json.object().put("name", name).finish())
  @parade.groups[at].name = name
  last = @parade.editions.last() else return :renamed
  if @parade.misnamed(last.groups).has(id) { :misnamed } else { :renamed }
}

// `group` is what the patch would make of the entry.
pub fn Season.change_entry(edit self, at: Size, take group: Group, patch: Str) -> Outcome {
  reply = try_change_entry(group.id, patch)
  is_missed_as_band =
    group.kind is not :band and @parade.groups.any(other => other.band_id == group.id)
  outcome: Outcome = if is_missed_as_band { :entry_is_bound } else { @follow_band(group, reply) }
  is_saved = outcome is not :entry_is_bound | :band_refused
  expect reply.status() == if is_saved { 200 } else { 409 }
  if is_saved { @parade.groups[at] = group }
  outcome
}

// What a changed entry does to the group's request to march directly behind its band.
fn Season.follow_band(edit self, group: Group, reply: Reply) -> Outcome {
  at = @parade.requests.find_where(
    made => made.group_id == group.id and made.kind is :directly_behind
  ) else return :entry_changed
  band_id = group.band_id else return :entry_is_bound
  if band_id == @parade.requests[at].other_id { return :entry_changed }

  moved = Request { ..@parade.requests[at], other_id: band_id }
  (wish, others) =
    (moved.as_promise(), @parade.promised().filter(other => other.request_id != moved.id))
  if moved.status is :accepted
      and model.valid_orders(@parade.by_seniority(), others + [wish]).is_empty() {
    @expect_chain(reply, others, wish)
    return :band_refused
  }

  @parade.requests[at] = moved
  match moved.status {
    :pending => :request_moved
    :accepted => :promise_moved
    :refused | :declined => {
      @parade.requests[at].status = :pending
      :request_reopened
    }
  }
}

fn Season.expect_chain(self, reply: Reply, promised: [Promise], wish: Promise) {
  expect reply.status() == 409
  chain = json.decode<List<Promise>>(reply.json_at("conflicts_with"))
  expect chain.all(link => promised.has(link))
  expect model.valid_orders(@parade.by_seniority(), chain + [wish]).is_empty()
}

pub fn Season.drop_out(edit self, at: Size) -> Outcome {
  (id, promises_before) = (@parade.groups[at].id, @parade.promised().size)
  reply = marshal().delete("/groups/{id}")
  if @parade.promised()
      .any(promise => promise.kind is :directly_behind and promise.other_id == id) {
    expect reply.status() == 409 and reply.text_at("code") == "band_promised"
    return :band_promised
  }

  expect reply.status() == 204
  _ = @parade.groups.remove(at)
  @parade.requests.retain(request => request.group_id != id and request.other_id != id)
  for edit group in @parade.groups {
    if group.band_id == id { group.band_id = none }
  }

  if @parade.promised().size < promises_before { :dropped_out_with_promises } else { :dropped_out }
}

// ## Requests

pub fn Season.ask(edit self, group_id: Int, kind: RequestKind, other_id: Int) -> Outcome {
  reply = ask(marshal(), group_id, kind.name, other_id)
  if @parade.requests.any(
    made => (made.group_id, made.kind, made.other_id) == (group_id, kind, other_id)
  ) {
    expect reply.text_at("code") == "already_asked"
    return :asked_twice
  }

  @parade.requests.push(Request {
    id: reply.int_at("id"),
    group_id,
    kind,
    other_id,
    status: :pending,
  })

  :asked
}

fn Season.send_accept(edit self, request_id: Int, has_key: Bool) -> Reply {
  if not has_key { return decide(request_id, "accept") }
  key = "{@id}-{@keyed_accepts.size}"
  reply = accept_under(key, request_id)
  @keyed_accepts.push(KeyedAccept { key, request_id, reply })
  reply
}

pub fn Season.accept(edit self, at: Size, has_key: Bool) -> Outcome {
  (wish, promised) = (@parade.requests[at].as_promise(), @parade.promised())
  reply = @send_accept(wish.request_id, has_key)
  if not model.valid_orders(@parade.by_seniority(), promised + [wish]).is_empty() {
    expect reply.status() == 200
    was = replace(edit @parade.requests[at].status, :accepted)
    return if was is :refused { :accepted_after_refusal } else { :accepted }
  }

  @expect_chain(reply, promised, wish)
  @parade.requests[at].status = :refused
  :refused
}

// Whatever has happened since, it gets the first reply and changes nothing.
pub fn Season.retry(self, first: KeyedAccept) -> Outcome {
  reply = accept_under(first.key, first.request_id)
  expect (reply.status(), reply.body) == (first.reply.status(), first.reply.body)
  request =
    @parade.requests.first_where(made => made.id == first.request_id) else return :retried_once_gone
  if request.status is :declined { :retried_after_decline } else { :retried }
}

pub fn Season.decline(edit self, at: Size) -> Outcome {
  is_promised = @parade.requests[at].status is :accepted
  expect decide(@parade.requests[at].id, "decline").status() == if is_promised { 409 } else { 200 }
  if is_promised { return :already_promised }
  @parade.requests[at].status = :declined
  :declined
}

pub fn Season.withdraw(edit self, at: Size) -> Outcome {
  request = @parade.requests.remove(at)
  expect marshal().delete("/requests/{request.id}").status() == 204
  if request.status is :accepted { :promise_withdrawn } else { :withdrawn }
}

// ## The whole parade

pub fn Season.change_distances(edit self, gap_m: Int, drum_distance_m: Int) -> Outcome {
  (@parade.gap_m, @parade.drum_distance_m) = (gap_m, drum_distance_m)
  patch = json.object().put("gap_m", gap_m).put("drum_distance_m", drum_distance_m).finish()
  expect marshal().patch("/parades/{@id}", patch).status() == 200
  :distances_changed
}

pub fn Season.publish(edit self, keep_sequence: Bool) -> Outcome {
  reply = publish_order(@id, json.object().put("keep_sequence", keep_sequence).finish())
  next = @parade.next_edition(keep_sequence)
  if @parade.editions.last() is some(last)
      and last.groups == next.groups
      and last.warnings == next.warnings {
    expect reply.text_at("code") == "unchanged"
    return :unchanged
  }

  expect json.decode<Edition>(reply.body) == next and @parade.standing(next).stands
  is_by_seniority = next == @parade.next_edition(false)
  has_inherited = keep_sequence
    and @parade.editions.last() is some(last)
    and @parade.groups.any(group => @parade.inherited_position(last.groups, group.id) is not none)
  @parade.editions.push(next)
  if has_inherited { return :published_with_inherited_rank }
  if is_by_seniority { :published } else { :published_against_seniority }
}

pub fn restart() -> Outcome {
  kill()
  start([])
  :restarted
}

// ## Comparing the two

pub fn Season.expect_on_server(self) {
  listed = marshal().get("/parades/{@id}/requests").json_at("items")
  expect json.decode<List<Request>>(listed) == @parade.requests
  expect json.decode<Order>(marshal().get("/parades/{@id}/order").body)
    == @parade.order(@parade.by_seniority())

  published = marshal().get("/parades/{@id}/published")
  if @parade.editions.last() is some(edition) {
    expect json.decode<Standing>(published.body) == @parade.standing(edition)
  } else {
    expect published.text_at("code") == "not_published"
  }
}

pub fn Season.expect_every_edition(self) {
  for edition in @parade.editions {
    stored = marshal().get("/parades/{@id}/editions/{edition.number}")
    expect json.decode<Edition>(stored.body) == edition
  }
}
