// Finds the outlines of what's left of a shape, exactly and for any grid.
//
// This is Bentley and Ottmann's sweep. It goes up through the corners and crossings, and keeps the
// strands at that height in order from left to right. Between any two it knows the cover, which is
// how many cut-outs are there, and one more if that's outside the shape. Ground is where the cover
// is 0, so seams, shared edges and overlaps need no rules of their own.

import ../disk/disk { Disk }
import ../plane { Vertex }
import ../polygon/lineup { Lineup }
import ../polygon/polygon { Polygon }
import ./rings { Piece, Rings }
import ./strand { Figure, Strand }

// The outlines that have ground on one side.
internal data Ground {
  // Each has the ground on its left. They may touch at corners, but never cross.
  rings: List<Polygon>,
  // Where wedges of ground meet at a corner, it's here once for each wedge after the first.
  pinches: List<Vertex>,
  // The shape, if it's a disk.
  island: Disk?,
  ponds: List<Disk>,
}

// A circle meets another outline. These are the positions of their figures, with the lower first.
internal data Clash { first: Int, second: Int } where 0 <= first < second

// The first figure is the shape, and the rest are cut out of it.
internal fn Ground.of(figures: [Figure]) -> Ground fails Clash {
  var strands = List<Strand>()
  for owner, figure in figures { strands.append(figure.strands(owner)) }
  var waiting = List.filled_by(strands.size, at => at)
  waiting.sort_with((a, b) => is_lower(strands[b].bottom, strands[a].bottom))

  var sweep = Sweep { strands, waiting, states: List.filled(strands.size, State {}) }
  while sweep.next_place() is some(place) { sweep.visit(place) }

  var island: Disk? = none, ponds = List<Disk>()
  for owner in sweep.shores {
    :disk(disk) = figures[owner] else panic("only a disk has curved strands")
    if owner == 0 { island = disk } else { ponds.push(disk) }
  }

  Ground { rings: sweep.rings.polygons(), pinches: sweep.rings.pinches, island, ponds }
}

fn is_lower(a: Vertex, b: Vertex) -> Bool { a.compare(b) < 0 }

// The cover on a strand's right, and the piece of a ring that's going along it, if there is one.
data State { cover: Int = 0, piece: Piece? = none }

type Sweep {
  strands: [Strand],
  states: List<State>,
  // The strands that haven't started, with the lowest last.
  waiting: List<Int>,
  active: Lineup = Lineup(),
  // The tops of the active strands, and the crossings that have been found. They may repeat.
  ahead: Heap<Vertex> = Heap(),
  rings: Rings = Rings(),
  // The figures whose circles have ground on one side.
  shores: List<Int> = [],
}

fn Sweep.next_place(self) -> Vertex? {
  next = @waiting.last() else return copy try @ahead.peek()
  bottom = @strands[next].bottom
  if @ahead.peek() is some(place) and is_lower(place, bottom) { place } else { bottom }
}

fn Sweep.visit(edit self, place: Vertex) {
  while @ahead.peek()?.compare(place) == 0 { @ahead.pop(is_lower) }
  below = @take_active(place)
  here = below + @take_waiting(place)
  var above = here.filter(at => is_lower(place, @strands[at].top))
  for at in here[below.size..] {
    if is_lower(place, @strands[at].top) { @ahead.push(@strands[at].top, is_lower) }
  }

  cover = if @active.left() is some(left) { @states[left].cover } else { 1 }
  if here.first_where(at => @strands[at].is_curved()) is some(half) {
    for at in here { refuse_a_clash(@strands[half], @strands[at]) }
    if below.is_empty() { @start_circle(@strands[half].owner, above, cover) }
  } else {
    above.sort_with((a, b) => @strands[a].side(@strands[b].top) < 0)
    ending = below.filter_map(at => @states[at].piece)
    starting = @start_edges(above, cover)
    @rings.join(place, ending, starting)
  }

  // Two strands are neighbors just before they meet, so no other pairs are tested.
  @look_ahead(@active.left(), above.first() else @active.right())
  for at in above { @active.add_left(at) }
  @look_ahead(above.last(), @active.right())
}

// Removes the active strands that come to a place, and returns them from left to right. It leaves
// the cursor where they were.
fn Sweep.take_active(edit self, place: Vertex) -> List<Int> {
  @active.move_past(at => @strands[at].side(place) < 0)
  var found = List<Int>()
  while @active.right() is some(at) and @strands[at].side(place) == 0 {
    found.push(at)
    @active.remove_right()
  }

  found
}

// Removes the strands that start at a place, and returns them in the order that they were made.
fn Sweep.take_waiting(edit self, place: Vertex) -> List<Int> {
  var found = List<Int>()
  while @waiting.last() is some(at) and @strands[at].bottom.compare(place) == 0 {
    found.push(at)
    _ = @waiting.pop()
  }

  found.sorted()
}

// Nothing meets a circle, so all of it has the same cover. It has no halves if its radius is 0.
fn Sweep.start_circle(edit self, owner: Int, halves: [Int], outside: Int) {
  inside = outside + cover_added(owner)
  if min(inside, outside) == 0 { @shores.push(owner) }
  if halves is [left, right] {
    (@states[left].cover, @states[right].cover) = (inside, outside)
  }
}

// Takes the edges that go up from one place, from left to right, and the cover on their left.
// Returns the pieces of rings that start along them.
fn Sweep.start_edges(edit self, edges: [Int], on_left: Int) -> List<Piece> {
  var pieces = List<Piece>(), cover = on_left, was_ground = on_left == 0
  for number, at in edges {
    edge = @strands[at]
    cover += cover_added(edge.owner) * if edge.is_way_in { 1 } else { -1 }
    @states[at] = State { cover }

    // Edges that lie along each other have nothing between them, so only the last one counts.
    if edges.get(number + 1) is some(next) and edge.side(@strands[next].top) == 0 { continue }
    if was_ground != (cover == 0) {
      piece = @rings.new_piece(goes_up: was_ground)
      @states[at].piece = piece
      pieces.push(piece)
    }

    was_ground = cover == 0
  }

  pieces
}

// How the cover changes on going into a figure.
fn cover_added(owner: Int) -> Int {
  if owner == 0 { -1 } else { 1 }
}

fn Sweep.look_ahead(edit self, left: Int?, right: Int?) {
  (some(first), some(second)) = (left, right) else return
  refuse_a_clash(@strands[first], @strands[second])
  if @strands[first].crossing(@strands[second]) is some(place) { @ahead.push(place, is_lower) }
}

fn refuse_a_clash(a: Strand, b: Strand) {
  if a.clashes_with(b) {
    fail Clash { first: min(a.owner, b.owner), second: max(a.owner, b.owner) }
  }
}
