#!/usr/bin/env python3
# A full parade has too many orders to try them all, so this checks its order against a second model.
import random

from parades import SIZE, accept_in_bulk, full_parade, order_of
from service import running


def by_seniority(blocks, ahead_of):
    """The most senior block follows just those that it must, and the same goes on each side of it."""
    order = []
    while blocks:
        senior = max(blocks)
        order += by_seniority(blocks & ahead_of[senior], ahead_of) + [senior]
        blocks = blocks - set(order)
    return order


def young_groups_move_up():
    """Blocks of one to four groups, which are numbered from the youngest, ask to lead older ones."""
    parade, groups = full_parade(gap_m=5, length_m=10)
    starts = [at for at in range(SIZE) if at % 10 in (0, 1, 3, 6)]
    blocks = [groups[start:end] for start, end in zip(starts, starts[1:] + [SIZE])]
    follows = f"(asker.id - {groups[0]}) % 10 not in (0, 1, 3, 6)"
    accept_in_bulk(parade, "directly_behind", f"asker.band_id = other.id and {follows}")

    rng = random.Random(11)
    links = sorted(sorted(rng.sample(range(len(blocks)), 2)) for _ in range(300))
    pairs = [(rng.choice(blocks[young]), rng.choice(blocks[old])) for young, old in links]
    accept_in_bulk(parade, "ahead_of", f"(asker.id, other.id) in (values {str(pairs)[1:-1]})")

    ahead_of = [set() for _ in blocks]
    for young, old in links:
        ahead_of[old] |= ahead_of[young] | {young}
    expected = by_seniority(set(range(len(blocks))), ahead_of)
    assert order_of("young groups move up", parade)["blocks"] == [blocks[number] for number in expected]


with running():
    young_groups_move_up()
