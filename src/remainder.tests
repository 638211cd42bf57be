import random
import ./fraction { Fraction }
import ./plane { Point }
import /tests/fields { random_field }
import /tests/model
import /tests/scenes { Scene }

fn figure_of(scene: Scene, figure: model.Figure) -> Figure {
  match figure {
    :polygon(corners) => :polygon(Polygon(corners.map(spot => scene.point(spot))).corners())
    :disk(center, radius) =>
      :disk(Disk { center: scene.point(center), radius: Fraction(Int(radius), scene.denominator) })
  }
}

// The tests of whole shapes are small enough to get tables, unless the shape is a disk.
test "a set with no table has the model's points too" (seed: Int) {
  var rng = random.new(seed)
  (scene, field) = (scenes.random_scene(edit rng), random_field(edit rng))
  left = Remainder(([field.shape].list() + field.cut_outs).map(figure => figure_of(scene, figure)))
  part = try rng.choice(Part.all)
  set = left.sum_for(scene.grid(), part).into_set()
  scenes.expect_same_points(set, scene.lattice.sites(scenes.reach), spot => {
    scenes.is_in_part(part, field.place_of(spot), field.has_nudge(spot))
  })
}

fn square(side: Int) -> Figure {
  :polygon(Polygon([Point(0, 0), Point(side, 0), Point(side, side), Point(0, side)]).corners())
}

test "a table is made just when it's little work for each edge, ponds included" {
  for (side, radius, is_table) in [(200, 5, true), (200, 90, false), (1 << 20, 5, false)] {
    pond = Disk { center: Point(100, 100), radius: Fraction(radius) }
    set = Remainder([square(side), :disk(pond)]).points(Grid.integers(), :closed)
    expect (set.layout is :table(_)) == is_table
  }
}
