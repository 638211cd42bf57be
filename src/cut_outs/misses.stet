// Drops the cut-outs that plainly miss a shape, so that the exact sweep needn't go through them.
//
// This is done in floats, and whatever is too close to call is left to the sweep. So is every
// refusal, since nothing is dropped unless each circle is plainly clear of every other outline.

import ../numbers/frame { Rough, rounding }
import ../numbers/lanes { larger, smaller }
import ./strand { Figure }

// Work is counted in comparisons of two boxes. An edge takes several to measure, and far more than
// this to sweep.
const work_to_measure = 4
const work_worth_a_strand = 256

// The first figure is the shape. Returns it and the cut-outs that may hit it, in their order.
// Returns none if the sweep needs them all.
internal fn without_misses(figures: [Figure]) -> List<Figure>? {
  var sketches = List<Sketch>(), kept = List<Int>(), spare = 0
  for at, figure in figures {
    sketches.push(try Sketch.of(figure))
    if at > 0 and sketches[at].misses(sketches[0]) {
      spare += work_worth_a_strand * sketches[at].strands()
    } else {
      kept.push(at)
    }
  }

  if spare == 0 or not are_circles_clear(sketches, spare) { return none }
  kept.map(at => figures[at])
}

// Whether no circle can meet another outline. It gives up if that takes more than the spare work.
fn are_circles_clear(sketches: [Sketch], take spare: Int) -> Bool {
  if not sketches.any(sketch => sketch.is_disk()) { return true }
  var all = List.filled_by(sketches.size, at => (sketches[at].box, at))
  all.sort_by(((box, _)) => box.left)
  disks = all.filter(((_, at)) => sketches[at].is_disk())

  // Each figure is tried with those that start further right, but within its own width.
  var disks_passed = 0
  for passed, (box, at) in all {
    mine = sketches[at]
    disks_passed += Int(mine.is_disk())
    later = if mine.is_disk() { all[passed + 1..] } else { disks[disks_passed..] }
    for (other_box, other) in later {
      if other_box.left > box.right { break }
      spare -= 1
      if not box.overlaps(other_box) { continue }
      (disk, outline) = if mine.is_disk() { (at, other) } else { (other, at) }
      spare -= work_to_measure * sketches[outline].strands()
      if spare < 0 or sketches[outline].may_meet_circle(sketches[disk]) { return false }
    }

    if spare < 0 { return false }
  }

  true
}

data Bounds { left: F64, right: F64, bottom: F64, top: F64 }

inline fn Bounds.overlaps(self, other: Bounds) -> Bool {
  (@left <= other.right) & (other.left <= @right) & (@bottom <= other.top) & (other.bottom <= @top)
}

// A figure in floats. A disk has no corners, and a polygon is within the radius of the center.
data Sketch {
  corners: List<Rough>,
  center: Rough,
  radius: F64,
  // The true figure is within this.
  box: Bounds,
  // Two figures' slacks add up to more than the error of any distance between them.
  slack: F64,
}

// A place has three roundings, and a distance that's worked out from three has under 100 in all.
const slack_per_unit = 1_024.0 * rounding

// Returns none if the figure's numbers have too many digits.
fn Sketch.of(figure: Figure) -> Sketch? {
  match figure {
    :polygon(exact) => {
      corners = try exact.rough()
      var low = corners[0], high = corners[0]
      for corner in corners {
        low = Rough { x: smaller(low.x, corner.x), y: smaller(low.y, corner.y) }
        high = Rough { x: larger(high.x, corner.x), y: larger(high.y, corner.y) }
      }

      center = Rough { x: (low.x + high.x) / 2.0, y: (low.y + high.y) / 2.0 }
      Sketch.around(corners, center, high.sub(center), high.sub(center).length())
    }
    :disk(disk) => {
      radius = try disk.radius.rough()
      Sketch.around([], try disk.center.rough(), Rough { x: radius, y: radius }, radius)
    }
  }
}

// The figure reaches `half` to each side of its center.
fn Sketch.around(take corners: List<Rough>, center: Rough, half: Rough, radius: F64) -> Sketch {
  slack = slack_per_unit * (larger(center.x.abs(), center.y.abs()) + radius)
  (x, y) = (half.x + slack, half.y + slack)
  box = Bounds { left: center.x - x, right: center.x + x, bottom: center.y - y, top: center.y + y }
  Sketch { corners, center, radius, box, slack }
}

fn Sketch.is_disk(self) -> Bool { @corners.is_empty() }

// A circle has two, but each takes the sweep twice as long as an edge.
fn Sketch.strands(self) -> Int {
  if @is_disk() { 4 } else { @corners.size }
}

// Whether this cut-out and the shape surely have no place in common.
fn Sketch.misses(self, shape: Sketch) -> Bool {
  // Most cut-outs in the shape's box will hit it, so measuring the shape has to be cheap.
  is_worth_measuring = 4 * work_to_measure * shape.strands() <= work_worth_a_strand * @strands()
  not @box.overlaps(shape.box)
    or @is_clear_of(shape)
    or (is_worth_measuring and shape.is_clear_of(self))
}

// Whether the figure is surely clear of all that's within another's radius.
fn Sketch.is_clear_of(self, other: Sketch) -> Bool {
  view = @seen_from(other.center)
  not view.is_inside and view.nearest > other.radius + other.slack + @slack
}

// An outline is all in one piece, so it's at every distance between its nearest and its furthest.
fn Sketch.may_meet_circle(self, disk: Sketch) -> Bool {
  (view, slack) = (@seen_from(disk.center), disk.slack + @slack)
  view.nearest - slack <= disk.radius <= view.furthest + slack
}

// How far a figure's outline is from a place. Whether the place is inside is only sure if it's
// further than the slack.
data View { nearest: F64, furthest: F64, is_inside: Bool }

fn Sketch.seen_from(self, place: Rough) -> View {
  last = @corners.last() else {
    distance = @center.sub(place).length()
    return View {
      nearest: (distance - @radius).abs(),
      furthest: distance + @radius,
      is_inside: distance < @radius,
    }
  }

  var start = last.sub(place), least = F64.infinity(), most = 0.0, is_inside = false
  for corner in @corners {
    end = corner.sub(place)
    step = end.sub(start)

    // Two corners may have been rounded to the same place.
    toward = -start.dot(step)
    share = if toward > 0.0 { smaller(toward / step.dot(step), 1.0) } else { 0.0 }
    closest = Rough { x: start.x + share * step.x, y: start.y + share * step.y }
    (least, most) = (smaller(least, closest.dot(closest)), larger(most, end.dot(end)))

    // A ray to the right crosses an odd number of edges from inside.
    if (start.y > 0.0) != (end.y > 0.0) and start.x - start.y / step.y * step.x > 0.0 {
      is_inside = not is_inside
    }

    start = end
  }

  View { nearest: least.sqrt(), furthest: most.sqrt(), is_inside }
}
