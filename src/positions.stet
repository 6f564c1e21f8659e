// Every position that a group could have with all promises kept. They needn't be a range: beside
// one block of two, a lone group can be first or third, but never second.
//
// Some blocks have to be ahead of a given block, some have to be behind it, and the rest are open.
// So it can have a position if just the right number of the open groups can go ahead of it.
// A search proposes which go ahead, and a position only counts once a proved trial has reached it.
import bitset { BitSet }
import ./blocks { Blocks, is_made_of }
import ./promises { AnyOrder, GroupId, Promise, can_all_be_kept, is_valid_order, place }
import ./proofs/free_blocks { is_valid_head }
import ./trial { are_starts_of, can_march_at }

// Positions count from 1. Finding them all is NP-hard, so the search has a limit, and `undecided`
// has any that it couldn't settle. Only a parade that's built as a puzzle should have those.
pub data Positions { possible: List<Int> = [], undecided: List<Int> = [] }

const max_guesses = 200_000

// Returns each group's positions, in the order of `order`, which has to keep the promises.
pub fn of_each(
  order: [GroupId],
  by_seniority: [GroupId],
  promises: [Promise],
  guesses: Size = max_guesses,
) -> List<Positions> {
  proved require is_valid_order(order, by_seniority, promises)
  claim result.size == order.size
  claim every at, found in result {
    found.possible.has(at + 1)
      and every position in found.possible { can_march_at(order[at], position, order, promises) }
  }

  // The search needs the blocks numbered so that each comes after all that it waits for. Numbering
  // them as in `order` would do that too, but tends to settle fewer positions within the limit.
  joined = blocks.join(sort_topologically(by_seniority, promises), promises)
    else panic("the order keeps the promises")
  waits_for = joined.links(:ahead, promises)
  all_blocks = relate_blocks(joined, waits_for)

  var of_blocks = List<Positions>(), guesses_left = guesses
  for own in 0..joined.members.size {
    invariant of_blocks.size == own
    invariant every number, found in of_blocks {
      are_starts_of(found.possible, joined.members[number], order, promises)
    }

    var search = Search { all_blocks, guesses_left }
    unsettled = search.try_each_position(all_blocks[own], order.size)
    guesses_left = search.guesses_left

    possible = trial.starts(own, search.queues, joined, waits_for, order, promises)
    of_blocks.push(Positions {
      possible,
      undecided: unsettled.filter(start => not possible.has(start)),
    })
  }

  var of_groups = List<Positions>()
  for at, group in order {
    invariant of_groups.size == at

    number = joined.number_of(group)
    offset = joined.members[number].find(group) else panic("a group is in its block")
    proof blocks.stands_together(joined.members[number], order, order, promises)
    prove at == place(order, joined.members[number][0]) + offset
    of_groups.push(of_blocks[number].further_back(offset))
  }

  of_groups
}

// Lists each block as soon as it waits for no other, and breaks ties by the sequence of `groups`.
// Nobody marches like this. It only decides which positions the search tries first.
fn sort_topologically(groups: [GroupId], promises: [Promise]) -> List<GroupId> {
  proved require can_all_be_kept(groups, promises)
  claim is_valid_order(result, groups, promises)

  joined = blocks.join(groups, promises) else panic("the promises can all be kept")
  waits_for = joined.links(:ahead, promises)

  // A block is listed once for each of its groups.
  numbers = groups.map(group => joined.number_of(group))
  var sorted = List<GroupId>(), placed = BitSet.new()
  while numbers.find_where(block => not placed.has(block) and placed.has_all(waits_for[block]))
      is some(next) {
    invariant is_made_of(sorted, placed, joined) and is_valid_head(sorted, groups, promises)

    block = joined.members[numbers[next]]
    proof free_blocks.waiting_means(sorted, placed, joined, waits_for, groups, promises)
    proof free_blocks.free_block_may_follow(sorted, block, groups, promises)
    sorted.extend(block)
    placed.add(numbers[next])
  }

  prove every number, block in joined.members { groups.has(block[0]) and numbers.has(number) }
  proof free_blocks.waiting_means(sorted, placed, joined, waits_for, groups, promises)
  proof free_blocks.some_block_is_free(sorted, joined.members, groups, promises)
  sorted
}

fn Positions.further_back(self, offset: Size) -> Positions {
  Positions {
    possible: @possible.map(position => position + offset),
    undecided: @undecided.map(position => position + offset),
  }
}

// A set holds groups by their index in the topological sort, and always holds whole blocks.
type Block {
  start: Size,
  size: Size,
  and_ahead: BitSet,   // this block, and all that has to march ahead of it
  and_behind: BitSet,  // this block, and all that has to march behind it
}

// The blocks are sorted topologically, so each comes after all that have to be ahead of it.
fn relate_blocks(joined: Blocks, waits_for: [BitSet]) -> List<Block> {
  var related = List<Block>(), start = 0
  for members in joined.members {
    own = span(start, start + members.size)
    related.push(Block { start, size: members.size, and_ahead: own, and_behind: own })
    start += members.size
  }

  for rear in 0..related.size {
    for front in waits_for[rear].iter() {
      ahead = copy related[front].and_ahead
      related[rear].and_ahead.add_all(ahead)
    }
  }

  for rear in reverse 0..related.size {
    behind = copy related[rear].and_behind
    for front in waits_for[rear].iter() { related[front].and_behind.add_all(behind) }
  }

  related
}

type Answer = yes | no | unknown

// The search for one block's positions. It notes all that it passes, which answers most questions.
type Search {
  all_blocks: [Block],
  guesses_left: Size,
  seen: BitSet = BitSet.new(),
  queues: List<List<Size>> = [],  // the blocks that went first, each time that it saw something new
}

// Returns the positions that it couldn't settle.
fn Search.try_each_position(edit self, block: Block, group_count: Size) -> List<Int> {
  ahead = without(block.and_ahead, block.and_behind)
  open = without(without(span(0, group_count), ahead), block.and_behind)
  earliest = ahead.count() + 1

  var unsettled = List<Int>()
  for position in earliest..=earliest + open.count() {
    if not @seen.has(position) and @reaches(position, ahead, open) is :unknown {
      unsettled.push(position)
    }
  }

  unsettled
}

// Whether letting some of the open blocks go first can move this one back to `goal`, from just
// behind those `ahead`. An open block takes along all of the open ones that have to be ahead of it.
fn Search.reaches(edit self, goal: Size, ahead: BitSet, open: BitSet) -> Answer {
  position = ahead.count() + 1
  if goal < position { return :no }
  if not @seen.has(goal) { @let_pass_in_order(ahead, open) }
  if @seen.has(goal) { return :yes }

  // Settle each block that would take too many along, or hold too many back if it stayed.
  (passing, staying) = (goal - position, position + open.count() - goal)
  var unsettled = List<read Block>(), still_open = BitSet.new(), passed = copy ahead
  for block in @all_blocks {
    if not open.has(block.start) or block.and_ahead.count_shared(open) > passing { continue }
    if block.and_behind.count_shared(open) > staying {
      _ = passed.add_range(block.start, block.start + block.size)
    } else {
      unsettled.push(block)
      _ = still_open.add_range(block.start, block.start + block.size)
    }
  }

  reached = passed.count() + 1
  var count_by_size = Map<Size, Int>()
  for block in unsettled { count_by_size.increment(block.size) }
  if not is_sum_of_some(count_by_size, goal - reached) { return :no }
  if reached == goal {
    @let_pass_in_order(passed, still_open)
    return :yes
  }

  if @guesses_left == 0 { return :unknown }
  @guesses_left -= 1

  // Try one block both ways. Once the rare sizes are gone, the sums rule out most of what's left.
  // And when a late block goes first, the next pass sees new positions all the way up to it.
  guess = unsettled.min_by(block => (count_by_size[block.size], -block.start))
    else panic("some sizes make the sum")
  var with_guess = copy passed
  with_guess.add_all(guess.and_ahead)

  // allow(may-not-terminate): each call has at least one block fewer that's open.
  if_it_passes = @reaches(goal, with_guess, without(still_open, guess.and_ahead))
  if if_it_passes is :yes { return :yes }

  if_it_stays = @reaches(goal, passed, without(still_open, guess.and_behind))
  if if_it_stays is :no { if_it_passes } else { if_it_stays }
}

fn Search.let_pass_in_order(edit self, ahead: BitSet, open: BitSet) {
  var reached = ahead.count() + 1
  var is_new = @seen.add(reached)
  for block in @all_blocks {
    if not open.has(block.start) { continue }
    reached += block.size
    if @seen.has(reached) { continue }
    @seen.add(reached)
    is_new = true
  }

  if is_new { @queues.push(@numbers_in(ahead) + @numbers_in(open)) }
}

fn Search.numbers_in(self, set: BitSet) -> List<Size> {
  var numbers = List<Size>()
  for number, block in @all_blocks {
    if set.has(block.start) { numbers.push(number) }
  }

  numbers
}

fn is_sum_of_some(count_by_size: Map<Size, Int>, total: Int) -> Bool {
  if total < 0 { return false }

  var is_sum = List.filled_by(total + 1, sum => sum == 0)
  for size, count in count_by_size {
    var used = List.filled(total + 1, 0)  // how many of this size each sum needs
    for sum in size..=total {
      if not is_sum[sum] and is_sum[sum - size] and used[sum - size] < count {
        is_sum[sum] = true
        used[sum] = used[sum - size] + 1
      }
    }
  }

  is_sum[total]
}

fn span(from: Size, to: Size) -> BitSet {
  var set = BitSet.new()
  _ = set.add_range(from, to)
  set
}

fn without(take set: BitSet, removed: BitSet) -> BitSet {
  set.remove_all(removed)
  set
}
