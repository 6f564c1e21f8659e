fn on_foot(id: GroupId, length_m: Length) -> Marcher {
  Marcher { id, length_m, has_horses: false, has_drums: false }
}

fn riders(id: GroupId) -> Marcher { Marcher { ..on_foot(id, 10), has_horses: true } }
fn band(id: GroupId) -> Marcher { Marcher { ..on_foot(id, 20), has_drums: true } }

test "each group stands a gap behind the one ahead" {
  spots = assemble([on_foot(1, 12), on_foot(2, 30), on_foot(3, 1)], 5)
  expect spots.map(spot => (spot.front_m, spot.rear_m)) == [(0, 12), (17, 47), (52, 53)]
  expect assemble([], 5).is_empty()
}

test "drums are near on either side, and past a short group, up to the limit itself" {
  spots = assemble([band(1), riders(2), on_foot(3, 20), band(4)], 5)
  expect warnings(spots, 30) == [
    Warning { horses_id: 2, drums_id: 1, distance_m: 5 },
    Warning { horses_id: 2, drums_id: 4, distance_m: 30 },
  ]
  expect warnings(spots, 29).size == 1 and warnings(spots, 4).is_empty()
}

test "a mounted band is warned of other drums, but not of its own" {
  mounted = Marcher { ..band(1), has_horses: true }
  expect warnings(assemble([mounted], 0), 30).is_empty()
  expect warnings(assemble([mounted, band(2)], 0), 0)
    == [Warning { horses_id: 1, drums_id: 2, distance_m: 0 }]
}
