#!/usr/bin/env python3
# Parades so tangled that the search for possible positions reaches its limit.
import random

from parades import accept_in_bulk, check_edition, full_parade, timed
from service import running


def a_puzzle(blocks, length, waits, positions_found):
    """Equal blocks, with lone groups that each wait for some of them, hide a clique problem."""
    parade, groups = full_parade(gap_m=5, length_m=10)
    lone = groups[blocks * length :]
    in_block = f"asker.id < {lone[0]} and (asker.id - {groups[0]}) % {length} <> 0"
    accept_in_bulk(parade, "directly_behind", f"asker.band_id = other.id and {in_block}")
    rng = random.Random(11)
    pairs = [(groups[block * length], group) for group in lone for block in rng.sample(range(blocks), waits)]
    accept_in_bulk(parade, "ahead_of", f"(asker.id, other.id) in (values {str(pairs)[1:-1]})")

    status, order = timed(f"a puzzle of {blocks} blocks", "GET", f"/parades/{parade}/order")
    assert status == 200 and any("undecided_positions" in place for place in order["groups"])
    assert all(place["position"] in place["possible_positions"] for place in order["groups"])

    # How far the search gets depends on its guesses, and no change should cost a parade positions.
    assert sum(len(place["possible_positions"]) for place in order["groups"]) >= positions_found
    check_edition("the puzzle", parade, order)


with running():
    a_puzzle(blocks=20, length=22, waits=2, positions_found=49_560)
    a_puzzle(blocks=100, length=3, waits=8, positions_found=145_064)  # Its guesses cost the most.
