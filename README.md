# Carnival Marching Order

An HTTP service on Postgres that lines up a carnival parade. Group leaders ask to march ahead of
another group or directly behind their own band, and a marshal accepts the requests one by one. The
service gives one marching order that keeps every promise, with each group's assembly point and
possible positions, and warnings where horses stand near drums. A request that contradicts the
accepted ones is refused, with the chain that it conflicts with.

Seniority makes the free choices. The most senior group stands as far forward as the promises allow,
then the second most senior, and so on. So a young group that's promised a place ahead of an old one
moves up to it. A marshal can publish the order as an edition that never changes, and the service
says whether that still stands. NOTES.md has the finer rules.

## Running it
Postgres 14 or later has to be installed. This builds the server, and runs it at 127.0.0.1:8080 on
a development database:

    export MARSHAL_TOKEN=$(openssl rand -hex 16)
    stet build && sh kit/bin/with-database tmp/main

To use another database, set DATABASE_URL. HOST and PORT say where it listens, and HOSTS lists the
names that it answers to. Then, in a shell with the same MARSHAL_TOKEN:

    call() { path=$1; shift; curl -s -w '\n' -H "Authorization: Bearer $MARSHAL_TOKEN" "127.0.0.1:8080$path" "$@"; }
    call /parades --json '{"name": "Veedelszoch", "gap_m": 5}'
    call /parades/1/groups --json '{"name": "Kapelle", "kind": "band", "length_m": 20, "since_year": 1990}'
    call /parades/1/groups --json '{"name": "Funken", "kind": "dancers", "length_m": 12, "since_year": 1823, "band_id": 1}'
    call /parades/1/groups --json '{"name": "Reiter", "kind": "riders", "length_m": 15, "since_year": 1902}'
    call /groups/2/requests --json '{"kind": "directly_behind", "other_id": 1}'
    call /groups/1/requests --json '{"kind": "ahead_of", "other_id": 3}'
    call /groups/3/requests --json '{"kind": "ahead_of", "other_id": 2}'
    call /requests/1/accept -X POST
    call /requests/2/accept -X POST
    call /requests/3/accept -X POST
    call /parades/1/order

The third request is refused with 409:

    {"error": "Reiter can't march ahead of Funken, because Funken marches directly behind Kapelle, and Kapelle marches ahead of Reiter.",
     "code": "contradiction",
     "conflicts_with": [{"request_id": 1, "group_id": 2, "kind": "directly_behind", "other_id": 1},
                        {"request_id": 2, "group_id": 1, "kind": "ahead_of", "other_id": 3}]}

The order is:

    {"groups": [{"position": 1, "group_id": 1, "name": "Kapelle", "assembly_point_m": 0, "length_m": 20, "possible_positions": [1]},
                {"position": 2, "group_id": 2, "name": "Funken", "assembly_point_m": 25, "length_m": 12, "possible_positions": [2]},
                {"position": 3, "group_id": 3, "name": "Reiter", "assembly_point_m": 42, "length_m": 15, "possible_positions": [3]}],
     "blocks": [[1, 2], [3]],
     "length_m": 57,
     "warnings": [{"horses_id": 3, "drums_id": 1, "distance_m": 22}]}

Finding every possible position is NP-hard, so that search has a limit, which a very tangled parade
of hundreds of groups can reach. A group may then also have `undecided_positions`: those that were
neither found to be possible nor ruled out. A position that's in neither list is impossible. The
field is left out when all of the group's positions are settled, and the order never depends on it.

## Changing a band
A marshal gives a group another band in one call, which may change other fields too:

    call /parades/1/groups --json '{"name": "Fanfaren", "kind": "band", "length_m": 16, "since_year": 2000}'
    call /groups/2 -X PATCH --json '{"band_id": 4}'

If the group has a `directly_behind` request, that keeps its `id` and now names the new band. A pending
or accepted one keeps its status. A refused or declined one becomes pending, without a `refusal`.
No other request changes, and nor does an edition, so look at `published` afterwards. Giving the same
band again does nothing to the request, and a `band_id` of null gets 409 until it's withdrawn.

An accepted request may be impossible to keep behind the new band, as when another group is promised
that place. The call then gets 409 `contradiction` with the chain, as an accept would, and neither the
entry nor the request changes. Withdraw a request in the chain, or the group's own, and try again.
That also goes for two groups that want to swap bands.

A band can't drop out while another group has an accepted request to march directly behind it.
Deleting it gets 409 `band_promised`, which names that group, and changes nothing. Change that group's
band or withdraw its request first.

## Editions
The order changes with every entry, so publish it before handing out assembly points:

    call /parades/1/editions --json '{}'

An edition has its `number` in the parade, `published_at` in UTC, and the order's `groups`,
`length_m` and `warnings`, without possible positions. Its `changes` say who must be told: each group
that's new, is gone, or has another position or assembly point than in the edition before. A new
group has no `was`, and one that's gone has no `now`. A group that was `misnamed` (below) is among
them too, even if its `was` and `now` are equal.

    {"group_id": 3, "was": {"position": 3, "assembly_point_m": 42}, "now": {"position": 2, "assembly_point_m": 25}}

To move fewer groups, publish with `{"keep_sequence": true}`. The latest edition's sequence then takes
the place of seniority. A group that it lacks takes the rank of the dropped-out group that has its name
there, and in all else is a new group. Other new groups rank last, by their real seniority. Holes still
close. Publishing gets 409 `no_groups` for an empty parade, and 409 `unchanged` if the groups and
warnings would be the latest edition's. It locks nothing, and the live order goes on as before.

`GET /parades/:id/published` gives the latest `edition`, or 404 `not_published`, and compares it with
the parade as it is now. Its remaining groups are those that are still entered. Names are compared
as for `name_taken`, whatever their case and the spaces around them.

| Field | What it has |
|-|-|
| `dropped_out` | The ids of the edition's groups that are gone |
| `unplaced` | The ids of entered groups that it lacks |
| `misnamed` | The ids of remaining groups whose current name it gave to another group, even one that's gone |
| `broken_requests` | The ids of accepted requests that name an unplaced group, or that the remaining groups' sequence doesn't keep |
| `too_long` | The ids of remaining groups that now leave less than the gap before the next one's published point |
| `new_warnings` | The warnings that the remaining groups would get closed up, if the edition didn't give them, or gave a greater distance |
| `stands` | Whether all of those but `dropped_out` are empty |

## Routes
Each takes a bearer token, apart from `GET /healthz`. A member is any leader or marshal.

| Route | Who | Body, or what it does |
|-|-|-|
| `POST /accounts`, `GET /accounts` | marshal | `name`, and a `role` of `leader` or `marshal` |
| `POST /accounts/:id/token` | marshal | Issues the account's token, and ends its last one. Another marshal's needs MARSHAL_TOKEN |
| `POST /parades`, `PATCH /parades/:id` | marshal | `name`, `gap_m`, and optionally `drum_distance_m` |
| `POST /parades/:id/groups`, `PATCH /groups/:id` | marshal | `name`, `length_m`, `since_year`, a `kind` of `band`, `dancers`, `riders` or `float`, and optionally `leader_id`, `band_id`, `has_horses` and `has_drums` |
| `DELETE /groups/:id` | marshal | The group drops out, unless another is promised the place directly behind it |
| `POST /groups/:id/requests` | its leader, or a marshal | `other_id`, and a `kind` of `ahead_of` or `directly_behind` |
| `DELETE /requests/:id` | its leader, or a marshal | Withdraws it, even once it's accepted |
| `POST /requests/:id/accept` | marshal | Accepts it, or refuses it with 409 and saves why |
| `POST /requests/:id/decline` | marshal | Says no to one that isn't accepted |
| `GET /parades/:id/order` | member | The marching order as it stands now |
| `POST /parades/:id/editions` | marshal | Publishes the order. `{}`, or `keep_sequence` |
| `GET /parades/:id/editions`, `/parades/:id/editions/:number` | member | A list of their numbers and times, oldest first, or one whole edition |
| `GET /parades/:id/published` | member | The latest edition, and whether it still stands |
| `GET /parades`, `/parades/:id/groups`, `/parades/:id/requests` | member | Lists. Requests can be filtered by `status` and `group_id` |
| `GET /parades/:id`, `/groups/:id`, `/requests/:id` | member | One of them. A refused request has its `refusal` |

A list has up to `limit` `items`, at most 100. If it has a `next`, pass that as `after` to get more.
A page of requests may end early if its refusals have very long chains.
A request that creates a parade, a group, a request, an edition or an account can safely be retried
with the same `Idempotency-Key` header, for a day. So can an accept: the retry gets the first reply,
whether 200 or 409 `contradiction`, and changes nothing. Another call under that key gets 409
`key_reused`. Without a key, or under a new one, the request is judged again.

A marshal may issue their own token and any leader's. Only MARSHAL_TOKEN itself may issue another
marshal's, and any other token gets 403 for that.

To lock an account out, issue it a new token and don't hand that over. When MARSHAL_TOKEN issues a
marshal's token, the leaders' tokens that this marshal issued end too. A marshal who renews their own
token by using it ends no other.

A lock-out has a limit. Tokens that were issued with MARSHAL_TOKEN itself go on working, and so do all
from before the service recorded their issuers (the migration `add_token_issuer`). If the marshal may
know any of those, issue new ones for those accounts. If they know MARSHAL_TOKEN, change that too.
An older build records no issuers, so stop its copies when you upgrade.

`GET /healthz` says only that the server is running. It says nothing of the database, and still
answers 200 while that is down.

## What's proved, and what's only tested
The proofs start from the rows that a call has read. That the SQL reads and saves the right rows, and
that the answer is written correctly as JSON, are only tested. No proof rules out that a call fails,
with a 500 or another error.

**Proved of the order's reply** (`draw_up` in src/marching_order.stet):
- It has every group exactly once, and honors every accepted request.
- Its blocks are that order, cut wherever no request ties a group to the one directly ahead.
- No order that keeps every promise puts a group further forward without putting a more senior group
  further back. Only one order is like that, whatever the sequence of the requests. Sorting the
  groups by their years, and within a year by their entry, is only tested.
- Two groups that no accepted request names march by seniority, and the most senior group has the
  first of its possible positions.
- Each assembly point is the lengths of the groups ahead plus a gap for each, so no two groups stand
  closer than the gap. The parade is as long as its groups and the gaps between them.
- There's a warning, with its distance, wherever one group's horses are too near another's drums,
  going by their entries, and nowhere else.
- For each of a group's possible positions, some order has it there and keeps every promise. Its own
  position is among them. That none is missing is only tested.

**Proved of the decisions** (src/main.stet, src/lineup.stet and src/proofs/agreement.stet):
- Lining up never says that there's no order when there is one.
- On every route, a request is only saved as accepted if some order keeps it along with its parade's
  accepted ones. It's only saved as refused if none does, and then with a chain of accepted requests
  that rules it out. An accepted request is never declined.
- Unless it fails, judging a request leaves it accepted with the answer yes, or refused with the
  answer no. A yes is sent as 200, and a no as 409. That the same answer reaches the reply, also on a
  retry, and the reply's body, are only tested.
- Requests that can all be kept still can after a withdrawal, a drop-out or a new group.

**Proved of a change of band** (src/main.stet and src/band_change.stet):
- On every route, an accepted request only moves to another band if some order keeps it there along
  with the parade's other accepted ones.
- A request that moves keeps its id, its group and its kind. It stays accepted if it was, and is
  otherwise pending. It has no refusal.
- A move is only called a contradiction if the request is accepted, and then with a chain of other
  accepted requests that rules it out.

Those rules are about the request that moves. That it moves exactly when the entry gets another band,
that no other request changes, and what the reply says, are only tested.

**Proved of editions** (src/main.stet, src/editions.stet, src/moves.stet, src/names.stet and
src/standing.stet), given that no two groups share an id, or a name in one edition:
- On every route, an edition is only saved if it has every group exactly once, honors every accepted
  request, and has exact assembly points, length and warnings.
- An edition is never said to stand if it lacks an entered group, or its remaining groups break a
  promise, or any two of them are closer than the gap at their published points. Nor if horses are
  near drums, at those points or once the holes have closed, and the edition has no warning for that
  pair at that distance or less. Nor if it gives a remaining group's name to another group.
- It's only said not to stand if a reason is listed, and each listed reason is true. That the lists
  are complete and sorted, and what's in `dropped_out`, are only tested.
- An order that's drawn up from a kept sequence follows it just as it would seniority. A newcomer
  that has a dropped-out group's name takes its rank, and the others are ranked after it.
- Comparing two editions names exactly the groups that are new, gone, moved or misnamed, each once and
  by ascending id.

How publishing uses those last two is only tested: that it keeps the latest edition's sequence when
asked and otherwise follows seniority, and that its `changes` lead from that edition to the new one.

**Checked on every call.** If one of these failed, the call would get a 500 and save nothing:
- The possible positions, and the chain that refuses an accept or a change of band, come from searches
  that aren't proved. What's said of them above holds because proved code checks each answer.
- The database refuses a commit that accepts a request, or moves an accepted one, so that it
  contradicts the others, even from another program. That rule is SQL (src/database.stet), and its
  accepts are tested against the model below. It also refuses to move an `ahead_of` request.
- The database refuses a commit that leaves a `directly_behind` request naming any but the group's own
  band, so neither can change without the other. This gives 409 rather than 500.
- The database refuses a commit that deletes a band along with a remaining group's promise to march
  directly behind it.
- The database refuses to update or delete an edition, or to skip or repeat a number.

**Only tested:**
- Against a model that tries every order of six groups: that a chain is always found and has no
  needless link, and that no possible position is missing. Positions are also tested on parades of
  nine blocks.
- The running server against that model, through random seasons of decisions, withdrawals,
  drop-outs, changed entries and bands, editions and restarts. The requests, the order and whether the
  edition stands are compared after each change, and every edition is read again at the end.
- When publishing is refused, that marshals who publish at once make one edition, even on two copies,
  and that a retry under its key gets the same edition, even after a crash or at the largest size.
- On the running server: who may do what, the words of a refusal, an accept that races a withdrawal,
  a drop-out or a decline, and that requests accepted at the same time can't contradict each other,
  even with crashes or two copies.
- That a retried accept gets its first reply and changes nothing, throughout the random seasons, after
  a crash, and with the longest chain.
- That just a promised band's drop-out gets `band_promised`, even if it races the accept.
- A change of band that races an accept, another such change, a new request or publishing, and one
  that meets a crash or is repeated under its key.
- That a new token ends the last one on every route, even for a call that's still being sent.
  That a lock-out ends just the tokens that the marshal issued, even one that races it.
- That `GET /healthz` answers without the database.
- Parades of 500 groups, with up to 125,000 promises, get their answers within the server's limits.
  Timed by hand, most take under a second, and the slowest puzzle of positions about three.
  One's order is compared with a second model's, and two puzzles must keep their count of positions.
  The lists have every request once, even if the refusals name every group.
  Publishing with every promise and warning takes under a second too. That edition is about 14 MB,
  and `published` is twice that if each of its warnings is new.
