import /tests/shapes { box, disk, polygon }
import ../fraction { Fraction }
import ../shape { Shape, figure_of, figures_of }

fn spelled(corners: [Vertex]) -> Text {
  corners
    .map(at => "{Fraction.reduced(at.x, at.scale)},{Fraction.reduced(at.y, at.scale)}")
    .join(" ")
}

fn ground_of(shapes: [Shape]) -> Ground { Ground.of(figures_of(shapes)) }

fn rings_of(shapes: [Shape]) -> List<Text> {
  ground_of(shapes).rings
    .map(ring => spelled(List.filled_by(ring.corners.size(), at => ring.corners.vertex(at))))
}

test "a hole's ring goes the other way around" {
  expect rings_of([box(0, 0, 9, 9), box(3, 3, 6, 7)]) == ["0,0 9,0 9,9 0,9", "3,7 6,7 6,3 3,3"]
}

test "seams and covered stretches of the fence are in no ring" {
  expect rings_of([box(0, 0, 9, 9), box(0, 0, 4, 4), box(4, 0, 7, 2)])
    == ["7,0 9,0 9,9 0,9 0,4 4,4 4,2 7,2"]
  expect rings_of([box(0, 0, 9, 9), box(0, 0, 5, 9), box(5, 0, 9, 9)]) == []
}

test "a ring has a corner wherever two outlines cross" {
  wedge = polygon([(-1, 0), (2, 1), (-1, 2)])
  expect rings_of([box(0, 0, 1, 2), wedge]) == ["0,0 1,0 1,2/3 0,1/3", "1,4/3 1,2 0,2 0,5/3"]
}

test "ground that meets at a corner is pinched there" {
  ground = ground_of([box(0, 0, 2, 2), box(0, 0, 1, 1), box(1, 1, 2, 2)])
  expect ground.rings.size == 2 and spelled(ground.pinches) == "1,1"
}

test "only the circles that have ground on one side are kept" {
  ground = ground_of([
    disk(0, 0, 20),
    disk(5, 5, 1),
    disk(5, 5, 4),
    box(4, 7, 6, 8),
    disk(50, 0, 1),
    box(-9, -9, -1, -1),
    disk(-5, -5, 1),
    disk(0, 15, 0),
  ])

  expect ground.island is some(island) and Figure.disk(island) == figure_of(disk(0, 0, 20))
  expect ground.ponds.map(pond => Figure.disk(pond)) == figures_of([disk(5, 5, 4), disk(0, 15, 0)])
  expect ground.rings.size == 1
  expect ground_of([disk(0, 0, 1), box(-2, -2, 2, 2)]).island is none
}

test "a circle can't touch an outline, even one that borders nothing" {
  touching = each(disk(20, 25, 3), disk(24, 22, 3), disk(21, 21, 0), disk(21, 19, 1))
  expect ground_of([box(0, 0, 9, 9), box(20, 20, 21, 22), touching]) fails Clash {
    first: 1,
    second: 2,
  }
}
