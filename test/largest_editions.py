#!/usr/bin/env python3
# The largest editions, and those that have the most to compare.
from concurrent.futures import ThreadPoolExecutor

from parades import SIZE, accept_in_bulk, check_edition, full_parade, order_of, timed
from service import MAX_REPLY_BYTES, call, create, read, running


def editions_with_every_warning_and_promise():
    parade, groups = full_parade(gap_m=1, length_m=1, letter="\x01")
    accept_in_bulk(parade, "ahead_of", "asker.id < other.id")
    editions = f"/parades/{parade}/editions"
    first = check_edition("everything", parade, order_of("everything", parade), key="first")
    assert len(first["warnings"]) == SIZE * (SIZE - 1)

    # Without a gap, every pair is nearer than it was warned of.
    assert call("PATCH", f"/parades/{parade}", dict(gap_m=0))[0] == 200
    path = f"/parades/{parade}/published"
    status, published = timed("every warning is new", "GET", path, max_bytes=2 * MAX_REPLY_BYTES)
    assert status == 200 and published["edition"] == first and not published["stands"]

    with ThreadPoolExecutor(4) as pool:
        replies = list(pool.map(lambda _: call("POST", editions, dict(keep_sequence=True)), range(4)))
    [second] = [reply for status, reply in replies if status == 201]
    assert [reply["code"] for status, reply in replies if status == 409] == ["unchanged"] * 3
    assert second["warnings"] == published["new_warnings"] and len(second["changes"]) == SIZE - 1

    assert call("POST", editions, {}, key="first") == (201, first)
    assert read(f"{editions}/1") == first


def every_name_changes_hands():
    parade, _ = full_parade(gap_m=1000, length_m=1000)
    editions, published = f"/parades/{parade}/editions", f"/parades/{parade}/published"
    places = call("POST", editions, {})[1]["groups"]
    ids, names = [place["group_id"] for place in places], [place["name"].upper() for place in places]

    assert call("DELETE", f"/groups/{ids[1]}")[0] == 204
    ids[1] = create(f"/parades/{parade}/groups", name=names[1], kind="band", length_m=1000, since_year=2025)
    _, second = timed("a group entered again", "POST", editions, body=dict(keep_sequence=True))
    assert [place["group_id"] for place in second["groups"]] == ids and len(second["changes"]) == 2

    # Each takes the name of the one ahead, and the first that of the last.
    for group, name in zip(ids + ids[:1], ["Spare"] + names):
        assert call("PATCH", f"/groups/{group}", dict(name=name))[0] == 200
    assert timed("all are misnamed", "GET", published)[1]["misnamed"] == sorted(ids)
    _, third = timed("all are told", "POST", editions, body=dict(keep_sequence=True))
    assert [move["group_id"] for move in third["changes"] if move["was"] == move["now"]] == sorted(ids)
    assert read(published)["stands"]


with running():
    editions_with_every_warning_and_promise()
    every_name_changes_hands()
