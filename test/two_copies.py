#!/usr/bin/env python3
# Two copies of the server share a database, and a circle of requests is accepted on both at once.
# Then both publish at once.
from concurrent.futures import ThreadPoolExecutor

from service import PORT, call, create, read, running

SIZE = 8


def accept_circle_at_once():
    parade = create("/parades", name="Zoch", gap_m=5)
    groups = [
        create(f"/parades/{parade}/groups", name=f"Float {n}", kind="float", length_m=10, since_year=2000)
        for n in range(SIZE)
    ]
    requests = [
        create(f"/groups/{groups[n]}/requests", kind="ahead_of", other_id=groups[(n + 1) % SIZE])
        for n in range(SIZE)
    ]

    def accept(n):
        return call("POST", f"/requests/{requests[n]}/accept", port=PORT + n % 2)

    with ThreadPoolExecutor(SIZE) as pool:
        replies = list(pool.map(accept, range(SIZE)))
    statuses = [status for status, _ in replies]
    assert sorted(statuses) == [200] * (SIZE - 1) + [409], replies

    # The circle is open just after the group whose request was refused.
    last = statuses.index(409)
    assert len(replies[last][1]["conflicts_with"]) == SIZE - 1
    return parade, groups[last + 1 :] + groups[: last + 1]


def publish_at_once(parade):
    with ThreadPoolExecutor(SIZE) as pool:
        replies = list(pool.map(lambda n: call("POST", f"/parades/{parade}/editions", {}, PORT + n % 2), range(SIZE)))
    [edition] = [reply for status, reply in replies if status == 201]
    assert [reply["code"] for status, reply in replies if status == 409] == ["unchanged"] * (SIZE - 1), replies
    return edition


with running(), running(PORT + 1):
    expected = [accept_circle_at_once() for _ in range(20)]
    editions = {parade: publish_at_once(parade) for parade, _ in expected}

# Both copies have been killed, and every promise and edition still holds.
with running():
    for parade, order in expected:
        assert [place["group_id"] for place in read(f"/parades/{parade}/order")["groups"]] == order
        published = read(f"/parades/{parade}/published")
        assert published["edition"] == editions[parade] and published["stands"]
