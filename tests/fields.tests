// Random shapes with cut-outs, compared with the model.

import gridpoints { Counts, Fraction, Outline, Part, Shape }
import random { Rng }
import ./model { Field, Figure, Spot }
import ./scenes { Scene }

// Corners that are a multiple of `step` apart make for many shared edges, seams and pinches.
pub fn random_polygon(edit rng: Rng, step: Int) -> Figure {
  if step == 1 and rng.chance(0.5) { return :polygon(scenes.random_corners(edit rng)) }
  loop {
    [a, b, c] = List
        .filled_by(3, _ => scenes.random_spot(edit rng, scenes.reach / step))
        .map(spot => Spot { x: spot.x * step, y: spot.y * step })
      else panic("there are three")
    corners: List<Spot> = if rng.chance(0.5) {
      [a, b, c]
    } else {
      [a, Spot { ..a, x: b.x }, b, Spot { ..a, y: b.y }]
    }

    if model.is_simple(corners) { return :polygon(corners) }
  }
}

fn random_disk(edit rng: Rng, radius: Int) -> Figure {
  :disk(scenes.random_spot(edit rng, scenes.reach - radius), radius)
}

fn clash(a: Figure, b: Figure) -> Bool { a.has_circle_on(b) or b.has_circle_on(a) }

// Each cut-out whose outline clashes with an earlier one is kept by this chance.
pub fn random_field(edit rng: Rng, clashing: F64 = 0.0) -> Field {
  (step, disks) = ([1, 1, 3, 4, 9][rng.below(5)], [0.0, 0.5, 0.9][rng.below(3)])
  shape = match rng.below(4) {
    0 => random_disk(edit rng, [0, 5, 8, 9, 9][rng.below(5)])
    1 => :polygon([(-9, -9), (9, -9), (9, 9), (-9, 9)].map(((x, y)) => Spot { x, y }))
    else => random_polygon(edit rng, step)
  }

  var cut_outs = List<Figure>()
  for _ in 0..=rng.below(if shape is :disk(_, _) { 30 } else { 8 }) {
    next = if rng.chance(disks) {
      random_disk(edit rng, rng.below(1 + rng.below(9)))
    } else {
      random_polygon(edit rng, step)
    }

    is_clear = not clash(shape, next) and not cut_outs.any(other => clash(other, next))
    if is_clear or rng.chance(clashing) { cut_outs.push(next) }
  }

  Field { shape, cut_outs }
}

pub fn shape_of(scene: Scene, figure: Figure) -> Shape {
  match figure {
    :polygon(corners) => scene.polygon(corners)
    :disk(center, radius) =>
      Shape.disk(scene.point(center), Fraction(Int(radius), scene.denominator))
  }
}

pub fn what_is_left(scene: Scene, field: Field) -> Shape {
  shape_of(scene, field.shape).without(field.cut_outs.map(figure => shape_of(scene, figure)))
}

test "the counts of what's left are what testing each point gives" (seed: Int) {
  var rng = random.new(seed)
  (scene, field) = (scenes.random_scene(edit rng), random_field(edit rng))
  places = scene.lattice.sites(scenes.reach).map(site => field.place_of(site.spot))
  expect what_is_left(scene, field).count(scene.grid()) == Counts {
    interior: places.count(place => place is :inside),
    border: places.count(place => place is :on_border),
  }
}

test "each part of what's left has the points that testing each one finds" (seed: Int) {
  var rng = random.new(seed)
  (scene, field) = (scenes.random_scene(edit rng), random_field(edit rng))
  (left, sites) = (what_is_left(scene, field), scene.lattice.sites(scenes.reach))
  for part in Part.all {
    scenes.expect_same_points(left.points(scene.grid(), part), sites, spot => {
      scenes.is_in_part(part, field.place_of(spot), field.has_nudge(spot))
    })
  }
}

test "cutting in another order, and a few at a time, leaves the same points" (seed: Int) {
  var rng = random.new(seed)
  (scene, field) = (scenes.random_scene(edit rng), random_field(edit rng))
  var left = shape_of(scene, field.shape)
  var cut_outs = field.cut_outs.map(figure => shape_of(scene, figure))
  rng.shuffle(edit cut_outs)
  for few in cut_outs.chunks(1 + rng.below(3)) { left = left.without(few) }
  for part in Part.all {
    expect left.points(scene.grid(), part).runs().list()
      == what_is_left(scene, field).points(scene.grid(), part).runs().list()
  }
}

fn figure_at(field: Field, outline: Outline) -> Figure {
  if outline is :cut_out(position) { field.cut_outs[position] } else { field.shape }
}

test "a cut is refused just if a circle meets an outline, and it names two that do" (seed: Int) {
  var rng = random.new(seed)
  for _ in 0..20 {
    (scene, field) = (scenes.random_scene(edit rng), random_field(edit rng, clashing: 0.15))
    _ = what_is_left(scene, field) catch :circle_meets(first, second) {
      expect first != second and clash(figure_at(field, first), figure_at(field, second))
      continue
    }

    for at, figure in field.cut_outs {
      expect not clash(field.shape, figure)
      expect not field.cut_outs[..at].any(earlier => clash(earlier, figure))
    }
  }
}
