// Rules about a whole listing. Nothing calls these, but they make the real calls that a user would.

import ./grid { GridPoint }
import ./point_set { PointSet }
import ./run { Run, points_in }

// `iter` gives `count` points, and each at its own position.
pub fn listed_points(set: PointSet) -> List<GridPoint> {
  claim result.size == set.count
  claim if set.adds_up() {
    every position, point in result { set.is_at_position(point, position) }
  }

  var points = List<GridPoint>(), rest = set.iter()
  while rest.next() is some(point) {
    invariant identical(rest.set(), set) and rest.position() == points.size
    invariant if set.adds_up() {
      every position, done in points { set.is_at_position(done, position) }
    }

    points.push(point)
  }

  points
}

// `runs` gives `count` points in all, and each run is the row's own that starts where the last
// ended.
pub fn listed_runs(set: PointSet) -> List<Run> {
  claim points_in(result) == set.count
  claim if set.adds_up() {
    every at, run in result { set.has_run_at(run, points_in(result[..at])) }
  }

  var runs = List<Run>(), rest = set.runs()
  while rest.next() is some(run) {
    invariant identical(rest.set(), set) and rest.position() == points_in(runs)
    invariant if set.adds_up() {
      every at, done in runs { set.has_run_at(done, points_in(runs[..at])) }
    }

    runs.push(run)
  }

  runs
}
