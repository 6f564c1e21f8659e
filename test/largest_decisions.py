#!/usr/bin/env python3
# Accepts and drop-outs among the longest chains and the most promises.
from parades import SIZE, accept_in_bulk, full_parade, timed
from service import create, read, running


def accept(label, group, kind, other):
    request = create(f"/groups/{group}/requests", kind=kind, other_id=other)
    return timed(label, "POST", f"/requests/{request}/accept")


def in_one_block():
    parade, groups = full_parade(gap_m=1000, length_m=1000)
    accept_in_bulk(parade, "directly_behind", "asker.band_id = other.id")
    status, reply = accept("the longest chain", groups[-1], "ahead_of", groups[0])
    assert status == 409 and len(reply["conflicts_with"]) == SIZE - 1

    accept_in_bulk(parade, "ahead_of", f"{groups[0]} < asker.id and asker.id < other.id")
    assert accept("a block full of promises", groups[0], "ahead_of", groups[-1])[0] == 200


def among_every_promise():
    parade, groups = full_parade(gap_m=5, length_m=10)
    accept_in_bulk(parade, "ahead_of", "asker.id < other.id")
    assert accept("one more promise", groups[1], "directly_behind", groups[0])[0] == 200
    status, reply = accept("one too many", groups[-1], "ahead_of", groups[0])
    assert status == 409 and len(reply["conflicts_with"]) == 1
    assert len(read(f"/parades/{parade}/requests?status=refused")["items"]) == 1

    follower = read(f"/groups/{groups[1]}")["name"]
    status, reply = timed("a promised band stays", "DELETE", f"/groups/{groups[0]}")
    assert (status, reply["code"]) == (409, "band_promised") and follower in reply["error"]
    for group in (groups[1], groups[0]):
        assert timed("a group drops out", "DELETE", f"/groups/{group}")[0] == 204


def a_long_way_back():
    """The database checks an accept by walking all that's behind it, here in 250 steps."""
    parade, groups = full_parade(gap_m=5, length_m=10)
    middle = groups[SIZE // 2]
    accept_in_bulk(parade, "ahead_of", f"(asker.id + 1 = other.id or asker.id < {middle} and {middle} < other.id)")
    assert accept("a long way back", groups[0], "ahead_of", groups[2])[0] == 200


with running():
    in_one_block()
    among_every_promise()
    a_long_way_back()
