import random
import ./model { Wish, ahead, behind, six_groups }

fn possible(order: [GroupId], promised: [Promise]) -> List<List<Int>> {
  found = of_each(order, order, promised)
  expect found.all(positions => positions.undecided.is_empty())
  found.map(positions => copy positions.possible)
}

test "a promise narrows both groups' positions" {
  expect possible([], []).is_empty()
  expect possible([1, 2, 3], [ahead(1, 2)]) == [[1, 2], [2, 3], [1, 2, 3]]
}

test "no group can have a position inside a block" {
  expect possible([1, 2, 3], [behind(2, 1)]) == [[1, 2], [2, 3], [1, 3]]

  // 4 could only be second behind 3, and that has to follow the block.
  expect possible([1, 2, 3, 4], [behind(2, 1), ahead(2, 3)])[3] == [1, 3, 4]
}

test "the positions are those that the valid orders have" (wishes: List<Wish>) {
  var accepted = List<Promise>(), valid = model.all_orders(six_groups)
  for wish in model.as_promises(wishes) {
    if valid.any(order => model.is_kept(order, wish)) {
      accepted.push(wish)
      valid.retain(order => model.is_kept(order, wish))
    }
  }

  for at, positions in possible(valid[0], accepted) {
    expect positions
      == [1, 2, 3, 4, 5, 6].filter(n => valid.any(order => order[n - 1] == valid[0][at]))
  }
}

// Six groups are too few to make the search guess much. This parade has nine blocks of one to five
// groups, which are numbered in marching order.
type Tangle { sizes: List<Int>, ahead_of: List<(Int, Int)> }

fn random_tangle(edit rng: random.Rng) -> Tangle {
  var tangle = Tangle { sizes: List.filled_by(9, _ => 1 + rng.below(5)), ahead_of: [] }
  for _ in 0..rng.below(12) {
    rear = 1 + rng.below(8)
    tangle.ahead_of.push((rng.below(rear), rear))
  }

  tangle
}

fn Tangle.first_group(self, block: Int) -> GroupId { @sizes[..block].sum() }
fn Tangle.order(self) -> List<GroupId> { List.filled_by(@sizes.sum(), group => group) }

fn Tangle.promises(self) -> List<Promise> {
  var promised = @ahead_of.map(((front, rear)) => ahead(@first_group(front), @first_group(rear)))
  for block, size in @sizes {
    first = @first_group(block)
    for group in first + 1..first + size { promised.push(behind(group, group - 1)) }
  }

  promised
}

// Tries every set of other blocks as the ones that march ahead.
fn Tangle.slow_positions(self, block: Int) -> List<Int> {
  var found = Set<Int>()
  for bits in 0..(1 << @sizes.size) {
    side = List.filled_by(@sizes.size, other => {
      if other == block { 0 } else if ((bits >> other) & 1) == 1 { -1 } else { 1 }
    })

    if @ahead_of.all(((front, rear)) => side[front] <= side[rear]) {
      found.add(
        1 + List.filled_by(side.size, at => if side[at] < 0 { @sizes[at] } else { 0 }).sum()
      )
    }
  }

  found.keys().sorted()
}

test "the positions are exact among blocks of many sizes" {
  var rng = random.new(11)
  for _ in 0..200 {
    tangle = random_tangle(edit rng)
    found = possible(tangle.order(), tangle.promises())
    for block in 0..9 {
      expect found[tangle.first_group(block)] == tangle.slow_positions(block)
    }
  }
}

test "a search that runs out of guesses says what it didn't settle, and nothing wrong" {
  var rng = random.new(11), undecided = 0
  for round in 0..100 {
    tangle = random_tangle(edit rng)
    (order, promised) = (tangle.order(), tangle.promises())
    exact = possible(order, promised)
    for at, found in of_each(order, order, promised, guesses: round % 10) {
      expect found.possible == exact[at].filter(position => not found.undecided.has(position))
      undecided += found.undecided.size
    }
  }

  expect undecided > 0
}
