# Carnival Marching Order

An HTTP service on Postgres that lines up a carnival parade. Group leaders ask to march ahead of
another group or directly behind their own band, and a marshal accepts the requests one by one. The
service gives one marching order that keeps every promise, with each group's assembly point and
possible positions, and warnings where horses stand near drums. A request that contradicts the
accepted ones is refused, with the chain that it conflicts with.

NOTES.md has the open questions and the finer rules.

## Running it
Postgres 14 or later has to be installed. This builds the server, and runs it at 127.0.0.1:8080 on
a development database:

    export MARSHAL_TOKEN=$(openssl rand -hex 16)
    stet build && sh kit/bin/with-database tmp/main

To use another database, set DATABASE_URL. HOST and PORT say where it listens, and HOSTS lists the
names that it answers to. Then, in a shell with the same MARSHAL_TOKEN:

    call() { path=$1; shift; curl -s -w '\n' -H "Authorization: Bearer $MARSHAL_TOKEN" "127.0.0.1:8080$path" "$@"; }
    call /parades --json '{"name": "Veedelszoch", "gap_m": 5}'
    call /parades/1/groups --json '{"name": "Kapelle", "kind": "band", "length_m": 20, "since_year": 1990}'
    call /parades/1/groups --json '{"name": "Funken", "kind": "dancers", "length_m": 12, "since_year": 1823, "band_id": 1}'
    call /parades/1/groups --json '{"name": "Reiter", "kind": "riders", "length_m": 15, "since_year": 1902}'
    call /groups/2/requests --json '{"kind": "directly_behind", "other_id": 1}'
    call /groups/1/requests --json '{"kind": "ahead_of", "other_id": 3}'
    call /groups/3/requests --json '{"kind": "ahead_of", "other_id": 2}'
    call /requests/1/accept -X POST
    call /requests/2/accept -X POST
    call /requests/3/accept -X POST
    call /parades/1/order

The third request is refused with 409:

    {"error": "Reiter can't march ahead of Funken, because Funken marches directly behind Kapelle, and Kapelle marches ahead of Reiter.",
     "code": "contradiction",
     "conflicts_with": [{"request_id": 1, "group_id": 2, "kind": "directly_behind", "other_id": 1},
                        {"request_id": 2, "group_id": 1, "kind": "ahead_of", "other_id": 3}]}

The order is:

    {"groups": [{"position": 1, "group_id": 1, "name": "Kapelle", "assembly_point_m": 0, "length_m": 20, "possible_positions": [1]},
                {"position": 2, "group_id": 2, "name": "Funken", "assembly_point_m": 25, "length_m": 12, "possible_positions": [2]},
                {"position": 3, "group_id": 3, "name": "Reiter", "assembly_point_m": 42, "length_m": 15, "possible_positions": [3]}],
     "blocks": [[1, 2], [3]],
     "length_m": 57,
     "warnings": [{"horses_id": 3, "drums_id": 1, "distance_m": 22}]}

## Routes
Each takes a bearer token, apart from `GET /healthz`. A member is any leader or marshal.

| Route | Who | Body, or what it does |
|-|-|-|
| `POST /accounts`, `GET /accounts` | marshal | `name`, and a `role` of `leader` or `marshal` |
| `POST /accounts/:id/token` | marshal | Issues the account's token, and ends its last one |
| `POST /parades`, `PATCH /parades/:id` | marshal | `name`, `gap_m`, and optionally `drum_distance_m` |
| `POST /parades/:id/groups`, `PATCH /groups/:id` | marshal | `name`, `length_m`, `since_year`, a `kind` of `band`, `dancers`, `riders` or `float`, and optionally `leader_id`, `band_id`, `has_horses` and `has_drums` |
| `DELETE /groups/:id` | marshal | The group drops out |
| `POST /groups/:id/requests` | its leader, or a marshal | `other_id`, and a `kind` of `ahead_of` or `directly_behind` |
| `DELETE /requests/:id` | its leader, or a marshal | Withdraws it, even once it's accepted |
| `POST /requests/:id/accept` | marshal | Accepts it, or refuses it with 409 and saves why |
| `POST /requests/:id/decline` | marshal | Says no to one that isn't accepted |
| `GET /parades/:id/order` | member | The marching order as it stands now |
| `GET /parades`, `/parades/:id/groups`, `/parades/:id/requests` | member | Lists. Requests can be filtered by `status` and `group_id` |
| `GET /parades/:id`, `/groups/:id`, `/requests/:id` | member | One of them. A refused request has its `refusal` |

A list has up to `limit` `items`, at most 100. If it has a `next`, pass that as `after` to get more.
A request that creates a parade, a group, a request or an account can safely be retried with the
same `Idempotency-Key` header.

## What's proved, and what's only tested
**Proved,** for the groups and accepted requests that were read from the database:
- Each assembly point in the order is the lengths of the groups ahead plus a gap for each, and no
  two groups stand closer than the gap.
- Given where the groups stand and which have horses or drums, there's a warning for every pair
  that's too near, with its distance, and for no other. Which groups those are, and that the reply
  carries the warnings, is only tested.

**Checked on every call,** by checks that are proved. If one failed, the call would get a 500:
- An order has every group exactly once, and honors every accepted request.
- A request is only judged to fit if there's an order that keeps it and all the accepted ones.
- A refusal's chain has only accepted requests, and no order could keep them and the new one.

**Only tested:**
- Against a model that tries every order of six groups: that an order or a chain is always found,
  that a chain has no needless link, that seniority makes the free choices, and that the possible
  positions are exactly right. Positions are also tested on parades of nine blocks.
- On the running server: what's saved and read, who may do what, the words of a refusal, and that
  requests accepted at the same time can't contradict each other, even with crashes or two copies.
- Parades of 500 groups, with up to 125,000 promises, get each answer in about half a second or less.
