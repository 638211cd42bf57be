import random
import /tests/fields { random_field, shape_of }
import /tests/scenes
import /tests/shapes { box, disk }
import ../shape { figures_of }

// The tests of whole shapes are small enough to get tables, unless the shape is a disk.
test "a set with no table has the model's points too" (seed: Int) {
  var rng = random.new(seed)
  (scene, field) = (scenes.random_scene(edit rng), random_field(edit rng))
  shapes = ([field.shape].list() + field.cut_outs).map(figure => shape_of(scene, figure))
  left = Remainder(figures_of(shapes))
  part = try rng.choice(Part.all)
  set = PointSet.of_sum(left.sum_for(scene.grid(), part))
  scenes.expect_same_points(set, scene.lattice.sites(scenes.reach), spot => {
    scenes.is_in_part(part, field.place_of(spot), field.has_nudge(spot))
  })
}

test "a table is made just when it's little work for each edge, ponds included" {
  for (side, radius, is_table) in [(200, 5, true), (200, 90, false), (1 << 20, 5, false)] {
    set = box(0, 0, side, side).without([disk(100, 100, radius)]).points(Grid.integers(), :closed)
    expect (set.layout is :table(_)) == is_table
  }
}
