// Every position that a group could have with all promises kept. They needn't be a range: beside
// one block of two, a lone group can be first or third, but never second.
//
// Some blocks have to be ahead of a given block, some have to be behind it, and the rest are open.
// So it can have a position if just the right number of the open groups can go ahead of it.
import bitset { BitSet }
import ./blocks
import ./promises { GroupId, Promise }

// Positions count from 1. Finding them all is NP-hard, so the search has a limit, and `undecided`
// has any that it couldn't settle. Only a parade that's built as a puzzle should have those.
pub data Positions { possible: List<Int> = [], undecided: List<Int> = [] }

const max_guesses = 200_000

// Returns each group's positions, in the order of `order`, which has to keep the promises.
pub fn of_each(
  order: [GroupId],
  promises: [Promise],
  guesses: Size = max_guesses,
) -> List<Positions> {
  all_blocks = relate_blocks(order, promises)
  var found = List<Positions>(), guesses_left = guesses
  for block in all_blocks {
    open = without(without(span(0, order.size), block.and_ahead), block.and_behind)
    earliest = block.and_ahead.count() - block.size + 1

    var search = Search { all_blocks, guesses_left }, leader = Positions {}
    for position in earliest..=earliest + open.count() {
      match search.reaches(position, earliest, open) {
        :yes => leader.possible.push(position)
        :unknown => leader.undecided.push(position)
        :no => {}
      }
    }

    guesses_left = search.guesses_left
    for offset in 0..block.size {
      found.push(Positions {
        possible: leader.possible.map(position => position + offset),
        undecided: leader.undecided.map(position => position + offset),
      })
    }
  }

  found
}

// A set holds groups by their index in the marching order, and always holds whole blocks.
type Block {
  start: Size,
  size: Size,
  and_ahead: BitSet,   // this block, and all that has to march ahead of it
  and_behind: BitSet,  // this block, and all that has to march behind it
}

// The blocks are in marching order, so each comes after all that have to be ahead of it.
fn relate_blocks(order: [GroupId], promises: [Promise]) -> List<Block> {
  joined = blocks.join(order, promises) else panic("the order keeps the promises")
  waits_for = joined.waits_for(promises)

  var related = List<Block>(), start = 0
  for members in joined.members {
    own = span(start, start + members.size)
    related.push(Block { start, size: members.size, and_ahead: own, and_behind: own })
    start += members.size
  }

  for rear in 0..related.size {
    for front in waits_for[rear].iter() {
      ahead = copy related[front].and_ahead
      related[rear].and_ahead.add_all(ahead)
    }
  }

  for rear in reverse 0..related.size {
    behind = copy related[rear].and_behind
    for front in waits_for[rear].iter() { related[front].and_behind.add_all(behind) }
  }

  related
}

type Answer = yes | no | unknown

// The search for one block's positions. It notes all that it passes, which answers most questions.
type Search { all_blocks: [Block], guesses_left: Size, seen: BitSet = BitSet.new() }

// Whether letting some of the open blocks go first can move this one back from `position` to
// `goal`. An open block takes along all of the open ones that have to be ahead of it.
fn Search.reaches(edit self, goal: Size, position: Size, open: BitSet) -> Answer {
  if goal < position { return :no }
  if not @seen.has(goal) { @let_pass_in_order(position, open) }
  if @seen.has(goal) { return :yes }

  // Settle each block that would take too many along, or hold too many back if it stayed.
  (passing, staying) = (goal - position, position + open.count() - goal)
  var unsettled = List<read Block>(), still_open = BitSet.new(), reached = position
  for block in @all_blocks {
    if not open.has(block.start) or block.and_ahead.count_shared(open) > passing { continue }
    if block.and_behind.count_shared(open) > staying {
      reached += block.size
    } else {
      unsettled.push(block)
      _ = still_open.add_range(block.start, block.start + block.size)
    }
  }

  var count_by_size = Map<Size, Int>()
  for block in unsettled { count_by_size.increment(block.size) }
  if not is_sum_of_some(count_by_size, goal - reached) { return :no }
  if reached == goal { return :yes }
  if @guesses_left == 0 { return :unknown }
  @guesses_left -= 1

  // Try one block both ways. Once the rare sizes are gone, the sums rule out most of what's left.
  // And when a late block goes first, the next pass sees new positions all the way up to it.
  guess = unsettled.min_by(block => (count_by_size[block.size], -block.start))
    else panic("some sizes make the sum")
  behind_guess = reached + guess.and_ahead.count_shared(still_open)

  // allow(may-not-terminate): each call has at least one block fewer that's open.
  if_it_passes = @reaches(goal, behind_guess, without(still_open, guess.and_ahead))
  if if_it_passes is :yes { return :yes }

  if_it_stays = @reaches(goal, reached, without(still_open, guess.and_behind))
  if if_it_stays is :no { if_it_passes } else { if_it_stays }
}

fn Search.let_pass_in_order(edit self, position: Size, open: BitSet) {
  var reached = position
  @seen.add(reached)
  for block in @all_blocks {
    if not open.has(block.start) { continue }
    reached += block.size
    @seen.add(reached)
  }
}

fn is_sum_of_some(count_by_size: Map<Size, Int>, total: Int) -> Bool {
  if total < 0 { return false }

  var is_sum = List.filled_by(total + 1, sum => sum == 0)
  for size, count in count_by_size {
    var used = List.filled(total + 1, 0)  // how many of this size each sum needs
    for sum in size..=total {
      if not is_sum[sum] and is_sum[sum - size] and used[sum - size] < count {
        is_sum[sum] = true
        used[sum] = used[sum - size] + 1
      }
    }
  }

  is_sum[total]
}

fn span(from: Size, to: Size) -> BitSet {
  var set = BitSet.new()
  _ = set.add_range(from, to)
  set
}

fn without(take set: BitSet, removed: BitSet) -> BitSet {
  set.remove_all(removed)
  set
}
