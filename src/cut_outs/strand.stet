// Outlines as strands, which a sweep from the bottom up can keep in order from left to right. A
// strand is a polygon's edge or half of a circle.

import ../disk/disk { Disk }
import ../numbers/ratio { over_one_denominator }
import ../numbers/whole { Whole }
import ../plane { Line, Vector, Vertex }
import ../polygon/corners { BareCorners }

// A shape that has one outline.
pub type Figure = polygon(BareCorners) | disk(Disk)

// A circle in whole numbers. Its radius has the same scale as its center.
internal data Rim { center: Vertex, radius: Whole }

fn Rim.new(disk: Disk) -> Rim {
  ([x, y, radius], scale) =
    over_one_denominator([disk.center.x.ratio(), disk.center.y.ratio(), disk.radius.ratio()])
  Rim { center: Vertex { x, y, scale }, radius }
}

// Returns the step from the center to a vertex, multiplied by both of their scales.
fn Rim.step_to(self, vertex: Vertex) -> Vector {
  Vector { x: vertex.x, y: vertex.y }.times(@center.scale)
    .sub(Vector { x: @center.x, y: @center.y }.times(vertex.scale))
}

fn compare_length(step: Vector, length: Whole) -> Int { step.dot(step).compare(length.mul(length)) }

// Returns -1 for a vertex inside the circle, 0 for one that's on it, and 1 for one outside.
fn Rim.side(self, vertex: Vertex) -> Int {
  compare_length(@step_to(vertex), @radius.mul(vertex.scale))
}

fn Rim.meets_rim(self, other: Rim) -> Bool {
  step = @step_to(other.center)
  (mine, yours) = (@radius.mul(other.center.scale), other.radius.mul(@center.scale))
  compare_length(step, mine.sub(yours)) >= 0 and compare_length(step, mine.add(yours)) <= 0
}

// The line goes from `start` to `end`.
fn Rim.meets_edge(self, line: Line, start: Vertex, end: Vertex) -> Bool {
  sides = (@side(start), @side(end))
  if sides is not (1, 1) { return sides is not (-1, -1) }

  // With both ends outside, it depends on the line's nearest place to the center.
  along = Vector { x: line.b, y: line.a.neg() }
  height = line.a.mul(@center.x).add(line.b.mul(@center.y)).add(line.c.mul(@center.scale))
  @step_to(start).dot(along).sign() < 0
    and @step_to(end).dot(along).sign() > 0
    and compare_length(along.times(@radius), height) >= 0
}

// A line goes from its strand's bottom to its top.
internal type Course = straight(Line) | left_half(Box<Rim>) | right_half(Box<Rim>)

// The bottom of a level strand is its left end, and what's above it counts as on its left.
internal data Strand {
  bottom: Vertex,
  top: Vertex,
  course: Course,
  // The position of its figure, and whether that figure's inside is on its right.
  owner: Int,
  is_way_in: Bool,
}

// A circle's left half comes before its right one.
internal fn Figure.strands(self, owner: Int) -> List<Strand> {
  match self {
    :polygon(corners) => List.filled_by(corners.size(), at => {
      (start, end) = (corners.vertex(at), corners.vertex(at + 1))
      is_way_in = end.compare(start) < 0
      (bottom, top) = if is_way_in { (end, start) } else { (start, end) }
      Strand { course: :straight(Line.through(bottom, top)), bottom, top, owner, is_way_in }
    })
    :disk(disk) => {
      rim = Rim(disk)
      bottom = Vertex { ..rim.center, y: rim.center.y.sub(rim.radius) }
      top = Vertex { ..rim.center, y: rim.center.y.add(rim.radius) }
      [
        Strand { bottom, top, course: :left_half(Box.of(rim)), owner, is_way_in: true },
        Strand { bottom, top, course: :right_half(Box.of(rim)), owner, is_way_in: false },
      ]
    }
  }
}

internal fn Strand.is_curved(self) -> Bool { @course is not :straight(_) }

// Returns 1 for a vertex on the strand's left, -1 for one on its right, and 0 for one that's on it.
// For half a circle, the vertex can't be lower than its bottom or higher than its top.
internal fn Strand.side(self, vertex: Vertex) -> Int {
  match @course {
    :straight(line) => line.side(vertex)
    :left_half(rim) => if rim.step_to(vertex).x.sign() > 0 { -1 } else { rim.side(vertex) }
    :right_half(rim) => if rim.step_to(vertex).x.sign() < 0 { 1 } else { -rim.side(vertex) }
  }
}

// Whether one of the two is part of a circle that crosses or touches the other's edge or circle.
internal fn Strand.clashes_with(self, other: Strand) -> Bool {
  if @owner == other.owner { return false }
  match @course {
    :straight(_) => other.course is :left_half(rim) | :right_half(rim) and rim.meets(self)
    :left_half(rim) | :right_half(rim) => rim.meets(other)
  }
}

fn Rim.meets(self, strand: Strand) -> Bool {
  match strand.course {
    :straight(line) => @meets_edge(line, strand.bottom, strand.top)
    :left_half(rim) | :right_half(rim) => @meets_rim(rim.value)
  }
}

// Given an edge that's on this one's right at some height, returns where they cross further up.
internal fn Strand.crossing(self, right: Strand) -> Vertex? {
  claim if result is some(vertex) {
    @course is :straight(first)
      and right.course is :straight(second)
      and first.height_of(vertex.place()) == 0
      and second.height_of(vertex.place()) == 0
  }

  :straight(mine) = @course else return none
  :straight(yours) = right.course else return none
  if yours.side(@top) >= 0 or mine.side(right.top) <= 0 { return none }
  Vertex {
    x: mine.b.mul(yours.c).sub(mine.c.mul(yours.b)),
    y: mine.c.mul(yours.a).sub(mine.a.mul(yours.c)),
    scale: mine.a.mul(yours.b).sub(mine.b.mul(yours.a)),
  }
}
