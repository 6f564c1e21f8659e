#!/usr/bin/env python3
# Changes of band that have the most promises to be judged against.
from parades import accept_in_bulk, full_parade, order_of, timed
from service import running


def bands_change_among_every_promise():
    """The first two bands are free, and each pair of the other groups has a promise."""
    parade, groups = full_parade(gap_m=5, length_m=10, letter="\x01")
    accept_in_bulk(parade, "ahead_of", f"{groups[1]} < asker.id and asker.id < other.id")
    ends = (groups[2], groups[-1])
    accept_in_bulk(parade, "directly_behind", f"asker.band_id = other.id and asker.id in {ends}")

    def give_band(label, group, band):
        return timed(label, "PATCH", f"/groups/{group}", body=dict(band_id=band))

    assert give_band("a new band at the head", groups[2], groups[0])[0] == 200
    status, reply = give_band("a new band with groups in between", groups[-1], groups[3])
    assert status == 409 and len(reply["conflicts_with"]) == 2

    inside = f"{groups[2]} < asker.id and asker.id < {groups[-1]}"
    accept_in_bulk(parade, "directly_behind", f"asker.band_id = other.id and {inside}")
    status, reply = give_band("a block behind its own tail", groups[2], groups[-1])
    assert status == 409 and reply["code"] == "contradiction"
    assert give_band("a new band for a whole block", groups[2], groups[1])[0] == 200
    assert order_of("after the changes of band", parade)["blocks"] == [groups[1:], groups[:1]]


with running():
    bands_change_among_every_promise()
