#!/usr/bin/env python3
# Lists whose pages have the longest refusals.
import json
from concurrent.futures import ThreadPoolExecutor

from parades import SIZE, accept_in_bulk, full_parade
from service import call, create, read_list, running


def a_page_of_long_refusals():
    """Each refusal names nearly every group twice, in a letter that takes six bytes of JSON."""
    parade, groups = full_parade(gap_m=5, length_m=10, letter="\x01")
    accept_in_bulk(parade, "ahead_of", "asker.id + 1 = other.id")
    refusals = {}
    for rear in groups[-10:]:
        for front in groups[:10]:
            request = create(f"/groups/{rear}/requests", kind="ahead_of", other_id=front)
            path, key = f"/requests/{request}/accept", f"accept-{request}"
            status, reply = call("POST", path, key=key)
            assert status == 409 and call("POST", path, key=key) == (409, reply)
            refusals[request] = dict(reason=reply["error"], conflicts_with=reply["conflicts_with"])

    # However the pages are cut, each list has everything once, and whole.
    assert [group["id"] for group in read_list(f"/parades/{parade}/groups")] == groups
    for limit in [7, 100]:
        listed = read_list(f"/parades/{parade}/requests", limit=limit)
        assert len(listed) == SIZE - 1 + len(refusals)
        assert [(item["id"], item["refusal"]) for item in listed if "refusal" in item] == list(refusals.items())

    path = f"/parades/{parade}/requests?status=refused"
    with ThreadPoolExecutor(16) as pool:
        replies = list(pool.map(lambda _: call("GET", path), range(16)))
    assert [status for status, _ in replies] == [200] * 16
    assert len(json.dumps(replies[0][1])) < 10_000_000


with running():
    a_page_of_long_refusals()
