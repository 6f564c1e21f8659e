fn place(group_id: GroupId, position: Int, assembly_point_m: Int) -> Place {
  Place { position, group_id, name: "Group {group_id}", assembly_point_m, length_m: 10 }
}

test "a group is told if just its position or just its point differs, and not for a new name" {
  before = [place(40, 1, 0), place(30, 2, 15), place(20, 3, 30), place(10, 4, 45)]
  grown = Place { ..place(40, 1, 0), name: "Renamed", length_m: 25 }
  after = [grown, place(20, 2, 30), place(50, 3, 45), place(10, 4, 60)]
  expect between(before, after).map(move => move.group_id) == [10, 20, 30, 50]
  expect between(after, after).is_empty()
}
