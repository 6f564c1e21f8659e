#!/usr/bin/env python3
# The orders with the most warnings, the longest block and the most promises.
from parades import SIZE, accept_in_bulk, check_edition, full_parade, order_of
from service import call, running


def pairs_with_every_warning():
    parade, groups = full_parade(gap_m=0, length_m=1)
    one_more = dict(name="One more", kind="float", length_m=1, since_year=2000)
    status, reply = call("POST", f"/parades/{parade}/groups", one_more)
    assert (status, reply["code"]) == (409, "parade_full")

    is_second = f"(asker.id - {groups[0]}) % 2 = 1"
    accept_in_bulk(parade, "directly_behind", f"asker.band_id = other.id and {is_second}")
    order = order_of("250 pairs", parade)
    assert len(order["warnings"]) == SIZE * (SIZE - 1)
    for at, place in enumerate(order["groups"]):
        assert place["possible_positions"] == list(range(1 + at % 2, SIZE + 1, 2))


def one_block():
    parade, groups = full_parade(gap_m=1000, length_m=1000)
    accept_in_bulk(parade, "directly_behind", "asker.band_id = other.id")
    order = order_of("one block", parade)
    assert order["blocks"] == [groups] and order["length_m"] == 999_000
    check_edition("one block", parade, order)


def a_promise_for_every_pair():
    parade, groups = full_parade(gap_m=5, length_m=10)
    accept_in_bulk(parade, "ahead_of", "asker.id < other.id")
    accept_in_bulk(parade, "directly_behind", f"asker.id = {groups[1]} and other.id = {groups[0]}")
    order = order_of("124,751 promises", parade)
    assert [place["group_id"] for place in order["groups"]] == groups
    assert all(place["possible_positions"] == [place["position"]] for place in order["groups"])


with running():
    pairs_with_every_warning()
    one_block()
    a_promise_for_every_pair()
