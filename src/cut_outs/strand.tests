import /tests/shapes { box }
import ../fraction { Fraction }
import ../plane { Point }
import ../shape { figure_of }

fn place(x: Int, y: Int, denominator: Int = 1) -> Vertex { Point(x, y, denominator).vertex() }

fn edge(bottom: Vertex, top: Vertex) -> Strand {
  Strand { course: :straight(Line.through(bottom, top)), bottom, top, owner: 0, is_way_in: true }
}

fn halves(center: Point, radius: Fraction, owner: Int = 1) -> List<Strand> {
  Figure.disk(Disk { center, radius }).strands(owner)
}

test "a polygon's left and top edges are the ways in" {
  expect figure_of(box(0, 0, 1, 1)).strands(0).map(strand => strand.is_way_in)
    == [false, false, true, true]
}

test "each half of a circle knows which side a place is on" {
  [left, right] = halves(Point(1, 0, 2), Fraction(5)) else panic("there are two")
  across = [-7, -5, 1, 7, 9].map(x => place(x, 8, 2))
  expect across.map(vertex => left.side(vertex)) == [1, 0, -1, -1, -1]
  expect across.map(vertex => right.side(vertex)) == [1, 1, 1, 0, -1]
  expect left.side(left.top) == 0 and right.side(left.top) == 0
}

test "a circle clashes with an edge that crosses it, grazes it or ends on it" {
  half = halves(Point(0, 0), Fraction(5))[each(0, 1)]
  for (bottom, top, clashes) in [
    (place(0, 0), place(0, 9), true),
    (place(-9, 1), place(9, 1), true),
    (place(7, 1), place(-1, 7), true),
    (place(3, 4), place(9, 9), true),
    (place(0, 0), place(3, 4), true),
    (place(7_001, 1_000, 1_000), place(-1, 7), false),
    (place(-3, 0), place(3, 3), false),
    (place(0, 6), place(0, 9), false),
    (place(0, -9), place(0, -6), false),
  ] {
    expect half.clashes_with(edge(bottom, top)) == clashes
    expect edge(bottom, top).clashes_with(half) == clashes
  }
}

test "circles clash unless one is wholly inside or outside the other" {
  half = halves(Point(0, 0), Fraction(5))[0]
  for thirds in 0..30 {
    other = halves(Point(thirds, 0, 3), Fraction(2), owner: 2)[1]
    expect half.clashes_with(other) == (9 <= thirds <= 21)
    expect other.clashes_with(half) == (9 <= thirds <= 21)
  }

  expect half.clashes_with(halves(Point(0, 0), Fraction(5), owner: 2)[0])
  expect not half.clashes_with(halves(Point(0, 0), Fraction(5))[1])
}

test "edges cross only where each goes on beyond the other" {
  rising = edge(place(0, 0), place(3, 3))
  expect (try rising.crossing(edge(place(1, 0), place(0, 2)))).compare(place(2, 2, 3)) == 0
  expect rising.crossing(edge(place(2, 0), place(1, 1))) is none
  expect rising.crossing(edge(place(1, 0), place(4, 3))) is none
  expect edge(place(1, 0), place(0, 2)).crossing(rising) is none
}
