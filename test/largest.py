#!/usr/bin/env python3
# Parades of 500 groups, which is the most allowed, in the shapes that cost the most.
import json
import os
import random
import subprocess
import time
from concurrent.futures import ThreadPoolExecutor

from service import MAX_REPLY_BYTES, call, create, read, read_list, running

SIZE = 500


def full_parade(gap_m, length_m, letter="ö"):
    """Every group is a mounted band with the longest name, and the one before it is its own."""
    parade = create("/parades", name="Rosenmontag", gap_m=gap_m, drum_distance_m=1000)
    groups = []
    for n in range(SIZE):
        entry = dict(name=str(n).rjust(100, letter), kind="band", length_m=length_m, since_year=2000 - n)
        band = groups[-1] if groups else None
        groups.append(create(f"/parades/{parade}/groups", **entry, has_horses=True, band_id=band))
    return parade, groups


def accept_in_bulk(parade, kind, condition):
    """Writes the accepted requests past the database's rules, since judging each would take too long."""
    statement = f"""
        alter table request disable trigger user;
        insert into request (parade_id, group_id, kind, other_id, status)
        select {parade}, asker.id, '{kind}', other.id, 'accepted'
        from parade_group asker join parade_group other using (parade_id)
        where parade_id = {parade} and {condition};
        alter table request enable trigger user"""
    subprocess.run(["psql", "-q", os.environ["DATABASE_URL"], "-c", statement], check=True)


def timed(label, method, path, **options):
    started = time.monotonic()
    status, reply = call(method, path, **options)
    print(f"{label}: {status} in {time.monotonic() - started:.2f} s")
    return status, reply


def accept(label, group, kind, other):
    request = create(f"/groups/{group}/requests", kind=kind, other_id=other)
    return timed(label, "POST", f"/requests/{request}/accept")


def order_of(label, parade):
    status, order = timed(label, "GET", f"/parades/{parade}/order")
    assert status == 200, order
    assert not any("undecided_positions" in place for place in order["groups"])
    return order


def check_edition(label, parade, order, key=None):
    """Publishes the order, and returns the edition, which has to show the same and to stand."""
    status, edition = timed(f"{label}, published", "POST", f"/parades/{parade}/editions", body={}, key=key)
    assert status == 201, edition
    fields = ["position", "group_id", "name", "assembly_point_m", "length_m"]
    assert edition["groups"] == [{field: place[field] for field in fields} for place in order["groups"]]
    assert (edition["length_m"], edition["warnings"]) == (order["length_m"], order["warnings"])
    assert read(f"/parades/{parade}/published")["stands"]
    return edition


def pairs_with_every_warning():
    parade, groups = full_parade(gap_m=0, length_m=1)
    one_more = dict(name="One more", kind="float", length_m=1, since_year=2000)
    status, reply = call("POST", f"/parades/{parade}/groups", one_more)
    assert (status, reply["code"]) == (409, "parade_full")

    is_second = f"(asker.id - {groups[0]}) % 2 = 1"
    accept_in_bulk(parade, "directly_behind", f"asker.band_id = other.id and {is_second}")
    order = order_of("250 pairs", parade)
    assert len(order["warnings"]) == SIZE * (SIZE - 1)
    for at, place in enumerate(order["groups"]):
        assert place["possible_positions"] == list(range(1 + at % 2, SIZE + 1, 2))


def one_block():
    parade, groups = full_parade(gap_m=1000, length_m=1000)
    accept_in_bulk(parade, "directly_behind", "asker.band_id = other.id")
    status, reply = accept("the longest chain", groups[-1], "ahead_of", groups[0])
    assert status == 409 and len(reply["conflicts_with"]) == SIZE - 1

    order = order_of("one block", parade)
    assert order["blocks"] == [groups] and order["length_m"] == 999_000
    check_edition("one block", parade, order)

    accept_in_bulk(parade, "ahead_of", f"{groups[0]} < asker.id and asker.id < other.id")
    assert accept("a block full of promises", groups[0], "ahead_of", groups[-1])[0] == 200


def a_promise_for_every_pair():
    parade, groups = full_parade(gap_m=5, length_m=10)
    accept_in_bulk(parade, "ahead_of", "asker.id < other.id")
    assert accept("one more promise", groups[1], "directly_behind", groups[0])[0] == 200
    status, reply = accept("one too many", groups[-1], "ahead_of", groups[0])
    assert status == 409 and len(reply["conflicts_with"]) == 1

    order = order_of("124,751 promises", parade)
    assert [place["group_id"] for place in order["groups"]] == groups
    assert all(place["possible_positions"] == [place["position"]] for place in order["groups"])
    assert len(read(f"/parades/{parade}/requests?status=refused")["items"]) == 1
    status, reply = timed("a promised band stays", "DELETE", f"/groups/{groups[0]}")
    assert (status, reply["code"]) == (409, "band_promised") and order["groups"][1]["name"] in reply["error"]
    for group in (groups[1], groups[0]):
        assert timed("a group drops out", "DELETE", f"/groups/{group}")[0] == 204


def bands_change_among_every_promise():
    """The first two bands are free, and each pair of the other groups has a promise."""
    parade, groups = full_parade(gap_m=5, length_m=10, letter="\x01")
    accept_in_bulk(parade, "ahead_of", f"{groups[1]} < asker.id and asker.id < other.id")
    ends = (groups[2], groups[-1])
    accept_in_bulk(parade, "directly_behind", f"asker.band_id = other.id and asker.id in {ends}")

    def give_band(label, group, band):
        return timed(label, "PATCH", f"/groups/{group}", body=dict(band_id=band))

    assert give_band("a new band at the head", groups[2], groups[0])[0] == 200
    status, reply = give_band("a new band with groups in between", groups[-1], groups[3])
    assert status == 409 and len(reply["conflicts_with"]) == 2

    inside = f"{groups[2]} < asker.id and asker.id < {groups[-1]}"
    accept_in_bulk(parade, "directly_behind", f"asker.band_id = other.id and {inside}")
    status, reply = give_band("a block behind its own tail", groups[2], groups[-1])
    assert status == 409 and reply["code"] == "contradiction"
    assert give_band("a new band for a whole block", groups[2], groups[1])[0] == 200
    assert order_of("after the changes of band", parade)["blocks"] == [groups[1:], groups[:1]]


def editions_with_every_warning_and_promise():
    parade, groups = full_parade(gap_m=1, length_m=1, letter="\x01")
    accept_in_bulk(parade, "ahead_of", "asker.id < other.id")
    editions = f"/parades/{parade}/editions"
    first = check_edition("everything", parade, order_of("everything", parade), key="first")
    assert len(first["warnings"]) == SIZE * (SIZE - 1)

    # Without a gap, every pair is nearer than it was warned of.
    assert call("PATCH", f"/parades/{parade}", dict(gap_m=0))[0] == 200
    path = f"/parades/{parade}/published"
    status, published = timed("every warning is new", "GET", path, max_bytes=2 * MAX_REPLY_BYTES)
    assert status == 200 and published["edition"] == first and not published["stands"]

    with ThreadPoolExecutor(4) as pool:
        replies = list(pool.map(lambda _: call("POST", editions, dict(keep_sequence=True)), range(4)))
    [second] = [reply for status, reply in replies if status == 201]
    assert [reply["code"] for status, reply in replies if status == 409] == ["unchanged"] * 3
    assert second["warnings"] == published["new_warnings"] and len(second["changes"]) == SIZE - 1

    assert call("POST", editions, {}, key="first") == (201, first)
    assert read(f"{editions}/1") == first


def every_name_changes_hands():
    parade, _ = full_parade(gap_m=1000, length_m=1000)
    editions, published = f"/parades/{parade}/editions", f"/parades/{parade}/published"
    places = call("POST", editions, {})[1]["groups"]
    ids, names = [place["group_id"] for place in places], [place["name"].upper() for place in places]

    assert call("DELETE", f"/groups/{ids[1]}")[0] == 204
    ids[1] = create(f"/parades/{parade}/groups", name=names[1], kind="band", length_m=1000, since_year=2025)
    _, second = timed("a group entered again", "POST", editions, body=dict(keep_sequence=True))
    assert [place["group_id"] for place in second["groups"]] == ids and len(second["changes"]) == 2

    # Each takes the name of the one ahead, and the first that of the last.
    for group, name in zip(ids + ids[:1], ["Spare"] + names):
        assert call("PATCH", f"/groups/{group}", dict(name=name))[0] == 200
    assert timed("all are misnamed", "GET", published)[1]["misnamed"] == sorted(ids)
    _, third = timed("all are told", "POST", editions, body=dict(keep_sequence=True))
    assert [move["group_id"] for move in third["changes"] if move["was"] == move["now"]] == sorted(ids)
    assert read(published)["stands"]


def by_seniority(blocks, ahead_of):
    """The most senior block follows just those that it must, and the same goes on each side of it."""
    order = []
    while blocks:
        senior = max(blocks)
        order += by_seniority(blocks & ahead_of[senior], ahead_of) + [senior]
        blocks = blocks - set(order)
    return order


def young_groups_move_up():
    """Blocks of one to four groups, which are numbered from the youngest, ask to lead older ones."""
    parade, groups = full_parade(gap_m=5, length_m=10)
    starts = [at for at in range(SIZE) if at % 10 in (0, 1, 3, 6)]
    blocks = [groups[start:end] for start, end in zip(starts, starts[1:] + [SIZE])]
    follows = f"(asker.id - {groups[0]}) % 10 not in (0, 1, 3, 6)"
    accept_in_bulk(parade, "directly_behind", f"asker.band_id = other.id and {follows}")

    rng = random.Random(11)
    links = sorted(sorted(rng.sample(range(len(blocks)), 2)) for _ in range(300))
    pairs = [(rng.choice(blocks[young]), rng.choice(blocks[old])) for young, old in links]
    accept_in_bulk(parade, "ahead_of", f"(asker.id, other.id) in (values {str(pairs)[1:-1]})")

    ahead_of = [set() for _ in blocks]
    for young, old in links:
        ahead_of[old] |= ahead_of[young] | {young}
    expected = by_seniority(set(range(len(blocks))), ahead_of)
    assert order_of("young groups move up", parade)["blocks"] == [blocks[number] for number in expected]


def a_long_way_back():
    """The database checks an accept by walking all that's behind it, here in 250 steps."""
    parade, groups = full_parade(gap_m=5, length_m=10)
    middle = groups[SIZE // 2]
    accept_in_bulk(parade, "ahead_of", f"(asker.id + 1 = other.id or asker.id < {middle} and {middle} < other.id)")
    assert accept("a long way back", groups[0], "ahead_of", groups[2])[0] == 200


def a_page_of_long_refusals():
    """Each refusal names nearly every group twice, in a letter that takes six bytes of JSON."""
    parade, groups = full_parade(gap_m=5, length_m=10, letter="\x01")
    accept_in_bulk(parade, "ahead_of", "asker.id + 1 = other.id")
    refusals = {}
    for rear in groups[-10:]:
        for front in groups[:10]:
            request = create(f"/groups/{rear}/requests", kind="ahead_of", other_id=front)
            path, key = f"/requests/{request}/accept", f"accept-{request}"
            status, reply = call("POST", path, key=key)
            assert status == 409 and call("POST", path, key=key) == (409, reply)
            refusals[request] = dict(reason=reply["error"], conflicts_with=reply["conflicts_with"])

    # However the pages are cut, each list has everything once, and whole.
    assert [group["id"] for group in read_list(f"/parades/{parade}/groups")] == groups
    for limit in [7, 100]:
        listed = read_list(f"/parades/{parade}/requests", limit=limit)
        assert len(listed) == SIZE - 1 + len(refusals)
        assert [(item["id"], item["refusal"]) for item in listed if "refusal" in item] == list(refusals.items())

    path = f"/parades/{parade}/requests?status=refused"
    with ThreadPoolExecutor(16) as pool:
        replies = list(pool.map(lambda _: call("GET", path), range(16)))
    assert [status for status, _ in replies] == [200] * 16
    assert len(json.dumps(replies[0][1])) < 10_000_000


def a_puzzle(blocks, length, waits, positions_found):
    """Equal blocks, with lone groups that each wait for some of them, hide a clique problem."""
    parade, groups = full_parade(gap_m=5, length_m=10)
    lone = groups[blocks * length :]
    in_block = f"asker.id < {lone[0]} and (asker.id - {groups[0]}) % {length} <> 0"
    accept_in_bulk(parade, "directly_behind", f"asker.band_id = other.id and {in_block}")
    rng = random.Random(11)
    pairs = [(groups[block * length], group) for group in lone for block in rng.sample(range(blocks), waits)]
    accept_in_bulk(parade, "ahead_of", f"(asker.id, other.id) in (values {str(pairs)[1:-1]})")

    status, order = timed(f"a puzzle of {blocks} blocks", "GET", f"/parades/{parade}/order")
    assert status == 200 and any("undecided_positions" in place for place in order["groups"])
    assert all(place["position"] in place["possible_positions"] for place in order["groups"])

    # How far the search gets depends on its guesses, and no change should cost a parade positions.
    assert sum(len(place["possible_positions"]) for place in order["groups"]) >= positions_found
    check_edition("the puzzle", parade, order)


with running():
    pairs_with_every_warning()
    one_block()
    a_promise_for_every_pair()
    bands_change_among_every_promise()
    editions_with_every_warning_and_promise()
    every_name_changes_hands()
    young_groups_move_up()
    a_long_way_back()
    a_page_of_long_refusals()
    a_puzzle(blocks=20, length=22, waits=2, positions_found=49_560)
    a_puzzle(blocks=100, length=3, waits=8, positions_found=145_064)  # Its guesses cost the most.
