# Helpers for the largest_*.py scripts. Those try parades of 500 groups, which is the most allowed, in
# the shapes that cost the most. To run one alone: stet test --scripts --only largest_orders
import os
import subprocess
import time

from service import call, create, read

SIZE = 500


def full_parade(gap_m, length_m, letter="ö"):
    """Every group is a mounted band with the longest name, and the one before it is its own."""
    parade = create("/parades", name="Rosenmontag", gap_m=gap_m, drum_distance_m=1000)
    groups = []
    for n in range(SIZE):
        entry = dict(name=str(n).rjust(100, letter), kind="band", length_m=length_m, since_year=2000 - n)
        band = groups[-1] if groups else None
        groups.append(create(f"/parades/{parade}/groups", **entry, has_horses=True, band_id=band))
    return parade, groups


def accept_in_bulk(parade, kind, condition):
    """Writes the accepted requests past the database's rules, since judging each would take too long."""
    statement = f"""
        alter table request disable trigger user;
        insert into request (parade_id, group_id, kind, other_id, status)
        select {parade}, asker.id, '{kind}', other.id, 'accepted'
        from parade_group asker join parade_group other using (parade_id)
        where parade_id = {parade} and {condition};
        alter table request enable trigger user"""
    subprocess.run(["psql", "-q", os.environ["DATABASE_URL"], "-c", statement], check=True)


def timed(label, method, path, **options):
    started = time.monotonic()
    status, reply = call(method, path, **options)
    print(f"{label}: {status} in {time.monotonic() - started:.2f} s")
    return status, reply


def order_of(label, parade):
    status, order = timed(label, "GET", f"/parades/{parade}/order")
    assert status == 200, order
    assert not any("undecided_positions" in place for place in order["groups"])
    return order


def check_edition(label, parade, order, key=None):
    """Publishes the order, and returns the edition, which has to show the same and to stand."""
    status, edition = timed(f"{label}, published", "POST", f"/parades/{parade}/editions", body={}, key=key)
    assert status == 201, edition
    fields = ["position", "group_id", "name", "assembly_point_m", "length_m"]
    assert edition["groups"] == [{field: place[field] for field in fields} for place in order["groups"]]
    assert (edition["length_m"], edition["warnings"]) == (order["length_m"], order["warnings"])
    assert read(f"/parades/{parade}/published")["stands"]
    return edition
