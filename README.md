# Carnival Marching Order

An HTTP service on Postgres that lines up a carnival parade. Group leaders ask to march ahead of
another group or directly behind their own band, and a marshal accepts the requests one by one. The
service gives one marching order that keeps every promise, with each group's assembly point and
possible positions, and warnings where horses stand near drums. A request that contradicts the
accepted ones is refused, with the chain that it conflicts with.

## Running it
You need Stet and Postgres 14 or later. These commands build the server, start it in the background
at 127.0.0.1:8080 on a development database, and wait until it answers:

    export MARSHAL_TOKEN=$(openssl rand -hex 16)
    stet build
    sh kit/bin/with-database tmp/main 2> server.log &
    until curl -s -o /dev/null 127.0.0.1:8080/healthz; do sleep 1; done

To use another database, set DATABASE_URL. HOST and PORT say where the server listens, and HOSTS lists
the names that it answers to. On a new database, this enters three groups and decides their requests:

    call() { path=$1; shift; curl -s -w '\n' -H "Authorization: Bearer $MARSHAL_TOKEN" "127.0.0.1:8080$path" "$@"; }
    call /parades --json '{"name": "Veedelszoch", "gap_m": 5}'
    call /parades/1/groups --json '{"name": "Kapelle", "kind": "band", "length_m": 20, "since_year": 1990}'
    call /parades/1/groups --json '{"name": "Funken", "kind": "dancers", "length_m": 12, "since_year": 1823, "band_id": 1}'
    call /parades/1/groups --json '{"name": "Reiter", "kind": "riders", "length_m": 15, "since_year": 1902}'
    call /groups/2/requests --json '{"kind": "directly_behind", "other_id": 1}'
    call /groups/1/requests --json '{"kind": "ahead_of", "other_id": 3}'
    call /groups/3/requests --json '{"kind": "ahead_of", "other_id": 2}'
    call /requests/1/accept -X POST
    call /requests/2/accept -X POST
    call /requests/3/accept -X POST
    call /parades/1/order

The third request is refused with 409:

    {"error": "Reiter can't march ahead of Funken, because Funken marches directly behind Kapelle, and Kapelle marches ahead of Reiter.",
     "code": "contradiction",
     "conflicts_with": [{"request_id": 1, "group_id": 2, "kind": "directly_behind", "other_id": 1},
                        {"request_id": 2, "group_id": 1, "kind": "ahead_of", "other_id": 3}]}

The order is:

    {"groups": [{"position": 1, "group_id": 1, "name": "Kapelle", "assembly_point_m": 0, "length_m": 20, "possible_positions": [1]},
                {"position": 2, "group_id": 2, "name": "Funken", "assembly_point_m": 25, "length_m": 12, "possible_positions": [2]},
                {"position": 3, "group_id": 3, "name": "Reiter", "assembly_point_m": 42, "length_m": 15, "possible_positions": [3]}],
     "blocks": [[1, 2], [3]],
     "length_m": 57,
     "warnings": [{"horses_id": 3, "drums_id": 1, "distance_m": 22}]}

Stop the server with `kill $!`.

## The order
Seniority makes the free choices. The most senior group stands as far forward as the promises allow,
then the second most senior, and so on. So a young group that's promised a place ahead of an old one
moves up, no further than it must. NOTES.md has the finer rules, of this and of the sections below.

Finding every possible position is NP-hard, so that search has a limit, which a very tangled parade
of hundreds of groups can reach. A group may then also have `undecided_positions`: those that were
neither found to be possible nor ruled out. A position that's in neither list is impossible. The
field is left out when all of the group's positions are settled, and the order never depends on it.

## Routes
Each route takes a bearer token, apart from `GET /healthz`. A member is any leader or marshal.

| Route | Who | Body, or what it does |
|-|-|-|
| `POST /accounts`, `GET /accounts` | marshal | `name`, and a `role` of `leader` or `marshal` |
| `POST /accounts/:id/token` | marshal | Issues the account's token, and ends its last one. Another marshal's needs MARSHAL_TOKEN |
| `POST /parades`, `PATCH /parades/:id` | marshal | `name`, `gap_m`, and optionally `drum_distance_m` |
| `POST /parades/:id/groups`, `PATCH /groups/:id` | marshal | `name`, `length_m`, `since_year`, a `kind` of `band`, `dancers`, `riders` or `float`, and optionally `leader_id`, `band_id`, `has_horses` and `has_drums` |
| `DELETE /groups/:id` | marshal | The group drops out, unless another is promised the place directly behind it |
| `POST /groups/:id/requests` | its leader, or a marshal | `other_id`, and a `kind` of `ahead_of` or `directly_behind` |
| `DELETE /requests/:id` | its leader, or a marshal | Withdraws it, even once it's accepted |
| `POST /requests/:id/accept` | marshal | Accepts it, or refuses it with 409 and saves why |
| `POST /requests/:id/decline` | marshal | Says no to one that isn't accepted |
| `GET /parades/:id/order` | member | The marching order as it stands now |
| `POST /parades/:id/editions` | marshal | Publishes the order. `{}`, or `keep_sequence` |
| `GET /parades/:id/editions`, `/parades/:id/editions/:number` | member | A list of their numbers and times, oldest first, or one whole edition |
| `GET /parades/:id/published` | member | The latest edition, and whether it still stands |
| `GET /parades`, `/parades/:id/groups`, `/parades/:id/requests` | member | Lists. Requests can be filtered by `status` and `group_id` |
| `GET /parades/:id`, `/groups/:id`, `/requests/:id` | member | One of them. A refused request has its `refusal` |

A list has up to `limit` `items`, at most 100. If it has a `next`, pass that as `after` to get more.
A page of requests may end early if its refusals have very long chains.

`GET /healthz` says only that the server is running, and still answers 200 while the database is down.

## Editions
The order changes with every entry, so a marshal publishes it before handing out assembly points.
That makes an edition, which never changes.

An edition has its `number` in the parade, `published_at` in UTC, and the order's `groups`,
`length_m` and `warnings`, without possible positions. Its `changes` say who must be told: each group
that's new, is gone, or has another position or assembly point than in the edition before. A new
group has no `was`, and one that's gone has no `now`. A group that was `misnamed` (below) is among
them too, even if its `was` and `now` are equal.

    {"group_id": 3, "was": {"position": 3, "assembly_point_m": 42}, "now": {"position": 2, "assembly_point_m": 25}}

To move fewer groups, publish with `{"keep_sequence": true}`. The latest edition's sequence then takes
the place of seniority. A group that it lacks takes the rank of the dropped-out group that has its name
there, and in all else is a new group. Other new groups rank last, by their real seniority. Holes still
close. Publishing gets 409 `no_groups` for an empty parade, and 409 `unchanged` if the groups and
warnings would be the latest edition's. It locks nothing, and the live order goes on as before.

`GET /parades/:id/published` gives the latest `edition`, or 404 `not_published`, and compares it with
the parade as it is now. Its remaining groups are those that are still entered. Names are compared
as for `name_taken`, whatever their case and the spaces around them.

| Field | What it has |
|-|-|
| `dropped_out` | The ids of the edition's groups that are gone |
| `unplaced` | The ids of entered groups that it lacks |
| `misnamed` | The ids of remaining groups whose current name it gave to another group, even one that's gone |
| `broken_requests` | The ids of accepted requests that name an unplaced group, or that the remaining groups' sequence doesn't keep |
| `too_long` | The ids of remaining groups that now leave less than the gap before the next one's published point |
| `new_warnings` | The warnings that the remaining groups would get closed up, if the edition didn't give them, or gave a greater distance |
| `stands` | Whether all of those but `dropped_out` are empty |

## Changing a band
A marshal gives a group another band by sending its `band_id` to `PATCH /groups/:id`, in a call that
may change other fields too.

If the group has a `directly_behind` request, that keeps its `id` and now names the new band. A pending
or accepted one keeps its status. A refused or declined one becomes pending, without a `refusal`.
No other request changes, and nor does an edition, so look at `published` afterwards. Giving the same
band again does nothing to the request, and a `band_id` of null gets 409 until it's withdrawn.

An accepted request may be impossible to keep behind the new band, as when another group is promised
that place. The call then gets 409 `contradiction` with the chain, as an accept would, and neither the
entry nor the request changes. Withdraw a request in the chain, or the group's own, and try again.
That also goes for two groups that want to swap bands.

A band can't drop out while another group has an accepted request to march directly behind it.
Deleting it gets 409 `band_promised`, which names that group, and changes nothing. Change that group's
band or withdraw its request first.

## Retries
A call that creates a parade, a group, a request, an edition or an account can safely be retried with
the same `Idempotency-Key` header, for a day. So can an accept: the retry gets the first reply, whether
200 or 409 `contradiction`, and changes nothing. Another call under that key gets 409 `key_reused`.

An accept is judged again if it has no key or a new one, if the day is over, or if the first try was
never saved. A change of band or a drop-out that's refused doesn't use up its key. Its retry is judged
again too, so a late one can go through once the promise in its way has gone.

## Tokens and lock-outs
A marshal may issue their own token and any leader's. Only MARSHAL_TOKEN itself may issue another
marshal's, and any other token gets 403 for that.

To lock an account out, issue it a new token and don't hand that over. When MARSHAL_TOKEN issues a
marshal's token, the leaders' tokens that this marshal issued end too. A marshal who renews their own
token by using it ends no other.

A lock-out has a limit. Tokens that were issued with MARSHAL_TOKEN itself go on working, and so do all
from before the service recorded their issuers (the migration `add_token_issuer`). If the marshal may
know any of those, issue new ones for those accounts. If they know MARSHAL_TOKEN, change that too.
An older build records no issuers, so stop its copies when you upgrade.

## What's proved, and what's only tested
`stet prove` checks the proofs, and `stet test --scripts` runs the tests. To run one of the scripts in
test/ alone, add its name, as in `--only largest_editions`.

### Proved
The proofs start from the rows that a call has read, with the groups sorted by seniority. They take it
that no two groups share an id, or a name in one edition. None of them rules out that a call fails.

- **The order** has every group exactly once and honors every accepted request. Of all such orders,
  it's the one that seniority prefers, whatever the sequence of the requests. Its blocks, assembly
  points, length and warnings are exact.
- **A request** is only saved as accepted, or moved to another band while it's accepted, if some order
  keeps it along with the other promises. It's only refused as a contradiction if none does. A
  promise is never declined, and a request that moves is accepted afterwards just if it was before.
- **Promises** that can all be kept still can after a withdrawal, a drop-out or a new group.
- **An edition** is only saved if it has every group exactly once, honors every accepted request, and
  has exact assembly points, length and warnings.
- **An edition is never said to stand** if following it would leave a group out, break a promise, put
  two groups closer than the gap, bring horses near drums without a warning, or give a remaining
  group's name to another. If it's said not to stand, a reason is listed, and each listed one is true.
- **Ranking by a kept sequence and comparing two editions** both follow the rules under Editions.

### Checked on every call
If one of these checks fails, the call gets an error and saves nothing.

- Each possible position is one that the group could have with every promise kept, and its own is among
  them. A refusal's chain has only accepted requests, and they rule the request out. Both come from
  searches that aren't proved, so proved code checks each answer.
- The database itself refuses accepted requests that contradict each other, a `directly_behind` request
  that names any but the group's own band, moving an `ahead_of` request, and deleting a promised band.
  It also refuses to change or delete an edition, or to skip or repeat a number.

### Only tested
Several of these are compared with a model that tries every order of a few groups, through random
seasons of changes on the running server. Tests are all that show:

- That the SQL reads, sorts and saves the right rows, that the database's own rules are right, and that
  an answer reaches the caller with the right status, JSON and words.
- That no possible position is missing, and that a chain is always found and has no needless link.
- That a request moves exactly when its group gets another band, that no other request changes then,
  and that only a promised band's drop-out gets `band_promised`.
- That publishing is refused when it should be, keeps the latest sequence just when it's asked to, and
  lists the `changes` from the latest edition.
- That the lists in `published` are complete and sorted, and that `dropped_out` is right.
- Who may do what, and all that this page says of retries, tokens, lock-outs, pages and `/healthz`.
- That the rules hold when calls race, when the server crashes, and when two copies share a database.
- That parades of 500 groups, with up to 125,000 promises, get their answers within the server's limits.
  Timed by hand, most calls take under a second, and the slowest puzzle of positions about three. The
  largest edition is about 14 MB, and `published` can be twice that.
