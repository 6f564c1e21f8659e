// These write to the tables directly, as a faulty route or another program might.
import error
import fake_net
import random
import server/test_db
import ./model { Wish, ahead, behind, six_groups }
import ./promises { Promise }

with fake_net.Network = test_db.network(),
  Net = fake_net.FakeNet {},
  test_db.TestDb = test_db.new(Migrations.steps)

fn add_six_bands() {
  db.transaction(tx => {
    tx.execute("insert into parade (name, gap_m, drum_distance_m) values ('Zoch', 5, 30)")
    tx.execute("""
      insert into parade_group (id, parade_id, name, name_key, kind, length_m, since_year)
      select id, 1, id::text, id::text, 'band', 10, 2000 from unnest({six_groups}::bigint[]) id
      """)
  })
}

// Returns whether the database let it commit.
fn accept_unjudged(wish: Promise) -> Bool {
  db.transaction(tx => {
    if wish.kind is :directly_behind {
      tx.execute("update parade_group set band_id = {wish.other_id} where id = {wish.group_id}")
    }

    tx.execute("""
      insert into request (parade_id, group_id, kind, other_id)
      values (1, {wish.group_id}, {wish.kind}, {wish.other_id}) on conflict do nothing
      """)
    tx.execute("""
      update request set status = 'accepted'
      where group_id = {wish.group_id} and kind = {wish.kind} and other_id = {wish.other_id}
      """)
  }) catch e {
    expect ["accepted_requests_agree", "directly behind its band"].any(rule => "{e}".contains(rule))
    return false
  }

  true
}

// Pending requests don't bind, so these mustn't stand in anybody's way.
fn ask_for_everything() {
  db.transaction(tx => tx.execute("""
    insert into request (parade_id, group_id, kind, other_id)
    select 1, asker.id, 'ahead_of', other.id
    from parade_group asker join parade_group other on asker.id <> other.id
    """))
}

fn withdraw_all() { db.transaction(tx => tx.execute("delete from request")) }

test "a request can't be added as already accepted" {
  test_db.connect(connection => with db.Pool = db.new_pool(), db.Db = connection {
    add_six_bands()
    expect db.transaction(tx => tx.execute("""
      insert into request (parade_id, group_id, kind, other_id, status)
      values (1, 10, 'ahead_of', 20, 'accepted')
      """)) fails error.Error { status: 500, .. }
  })
}

test "the database refuses each kind of contradiction, whichever link comes last" {
  chains: List<List<Promise>> = [
    [behind(20, 10), behind(30, 10)],
    [behind(30, 10), behind(30, 20)],
    [behind(20, 10), behind(30, 20), behind(10, 30)],
    [behind(20, 10), behind(30, 20), ahead(30, 10)],
    [ahead(10, 20), ahead(20, 30), ahead(30, 10)],
    [behind(20, 10), behind(30, 20), behind(40, 30), ahead(10, 50), ahead(50, 40)],
    [ahead(10, 40), behind(40, 30), ahead(30, 20), behind(20, 10)],
    [ahead(20, 30), behind(40, 30), ahead(40, 10), behind(20, 10)],
  ]

  test_db.connect(connection => with db.Pool = db.new_pool(), db.Db = connection {
    add_six_bands()
    for chain in chains {
      for last in chain {
        for link in chain.filter(other => other != last) { expect accept_unjudged(link) }
        expect not accept_unjudged(last)
        withdraw_all()
      }
    }
  })
}

test "a request to follow a band stands in nobody's way until it's accepted" {
  test_db.connect(connection => with db.Pool = db.new_pool(), db.Db = connection {
    add_six_bands()
    for status in ["pending", "declined"] {
      for wish in [ahead(20, 10), behind(30, 10), behind(10, 20)] {
        db.transaction(tx => {
          tx.execute("update parade_group set band_id = 10 where id = 20")
          tx.execute("""
            insert into request (parade_id, group_id, kind, other_id)
            values (1, 20, 'directly_behind', 10)
            """)
          tx.execute("update request set status = {status}")
        })

        expect accept_unjudged(wish)
        withdraw_all()
      }
    }
  })
}

test "the database refuses an accepted request exactly when no order keeps it" {
  set_time_limit(120s)
  test_db.connect(connection => with db.Pool = db.new_pool(), db.Db = connection {
    add_six_bands()
    var rng = random.new(11)
    for _ in 0..60 {
      ask_for_everything()
      var valid = model.all_orders(six_groups)
      for wish in model.as_promises(model.random_wishes(edit rng, 20)) {
        remaining = valid.filter(order => model.is_kept(order, wish))
        expect accept_unjudged(wish) == not remaining.is_empty()
        if not remaining.is_empty() { valid = remaining }
      }

      withdraw_all()
    }
  })
}

fn move_unjudged(band_id: Int, other_id: Int) {
  db.transaction(tx => {
    tx.execute("update parade_group set band_id = {band_id} where id = 20")
    tx.execute(
      "update request set other_id = {other_id} where group_id = 20 and kind = 'directly_behind'"
    )
  })
}

test "a request only names another group along with a change of band, and if it can be kept" {
  test_db.connect(connection => with db.Pool = db.new_pool(), db.Db = connection {
    add_six_bands()
    for wish in [behind(20, 10), behind(40, 30), ahead(20, 50)] { expect accept_unjudged(wish) }
    expect db.transaction(
      tx => tx.execute("update request set other_id = 60 where kind = 'ahead_of'")
    ) fails error.Error { status: 500, .. }

    expect move_unjudged(60, 10) fails error.Error { status: 409, .. }
    expect move_unjudged(10, 60) fails error.Error { status: 409, .. }
    for band in [30, 50] {
      expect move_unjudged(band, band) fails error.Error { status: 500, .. }
    }

    move_unjudged(60, 60)
  })
}

fn delete_group(id: Int) {
  db.transaction(tx => tx.execute("delete from parade_group where id = {id}"))
}

test "a promise to follow a band can go with its own group, but not with the band" {
  test_db.connect(connection => with db.Pool = db.new_pool(), db.Db = connection {
    add_six_bands()
    for wish in [behind(20, 10), ahead(30, 10)] { expect accept_unjudged(wish) }
    expect delete_group(10) fails error.Error { status: 500, .. }
    for id in [20, 10] { delete_group(id) }
  })
}

fn add_edition(number: Int) {
  db.transaction(
    tx => tx.execute(
      "insert into edition (parade_id, number, layout, changes) values (1, {number}, '', '')"
    )
  )
}

test "an edition can't be changed or deleted, and no number can be skipped or repeated" {
  test_db.connect(connection => with db.Pool = db.new_pool(), db.Db = connection {
    add_six_bands()
    for number in [1, 2] { add_edition(number) }
    for number in [0, 2, 4] { expect add_edition(number) fails error.Error { .. } }
    expect db.transaction(tx => tx.execute("update edition set changes = '[]'")) fails error.Error {
      status: 500,
      ..,
    }

    expect db.transaction(
      tx => tx.execute("delete from edition where number = 2")
    ) fails error.Error { status: 500, .. }
    expect db.all<Int>("select number from edition where changes = '' order by number") == [1, 2]
  })
}
