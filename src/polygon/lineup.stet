// The edges at one height of a sweep, from left to right. They're kept in short lists, so that
// adding or removing one doesn't move all the others.

// A list is split in two when it gets longer than this.
const longest_list = 1_024

// It has a cursor, which stands before edge `at` of list `number`, or at that list's end. No list
// is empty, unless it's the only one.
pub type Lineup { lists: List<List<Int>>, number: Int, at: Int, longest: Int }

pub fn Lineup.new(longest: Int = longest_list) -> Lineup {
  require longest >= 1

  Lineup { lists: [[]], number: 0, at: 0, longest }
}

// Puts the cursor after the edges that pass, which have to come before all those that don't.
pub fn Lineup.move_past(edit self, passes: fn(Int) -> Bool) {
  @number = @lists[1..].partition_point(list => passes(list[0]))
  @at = @lists[@number].partition_point(edge => passes(edge))
}

// Returns the edge before the cursor.
pub fn Lineup.left(self) -> Int? {
  if @at > 0 { @lists[@number][@at - 1] } else { try @lists.get(@number - 1)?.last() }
}

// Returns the edge after the cursor.
pub fn Lineup.right(self) -> Int? {
  @lists[@number].get(@at) else try @lists.get(@number + 1)?.first()
}

pub fn Lineup.add_left(edit self, edge: Int) {
  @lists[@number].insert(@at, edge)
  @at += 1
  if @lists[@number].size <= @longest { return }

  half = @lists[@number].size / 2
  rest = @lists[@number].split_off(half)
  @lists.insert(@number + 1, rest)
  if @at > half { (@number, @at) = (@number + 1, @at - half) }
}

// There has to be an edge after the cursor.
pub fn Lineup.remove_right(edit self) {
  if @at == @lists[@number].size { (@number, @at) = (@number + 1, 0) }
  _ = @lists[@number].remove(@at)
  if @lists.size == 1 or not @lists[@number].is_empty() { return }

  _ = @lists.remove(@number)
  if @number > 0 { (@number, @at) = (@number - 1, @lists[@number - 1].size) }
}
