import ./fraction { Fraction }
import ./plane { Point }
import ./polygon { Polygon }

fn box(left: Int, bottom: Int, right: Int, top: Int) -> Figure {
  :polygon(
    Polygon([Point(left, bottom), Point(right, bottom), Point(right, top), Point(left, top)])
      .corners()
  )
}

fn round(x: Int, y: Int, radius: Int) -> Disk {
  Disk { center: Point(x, y), radius: Fraction(radius) }
}

fn disk(x: Int, y: Int, radius: Int) -> Figure { :disk(round(x, y, radius)) }

fn spelled(corners: [Vertex]) -> Text {
  corners
    .map(at => "{Fraction.reduced(at.x, at.scale)},{Fraction.reduced(at.y, at.scale)}")
    .join(" ")
}

fn rings_of(figures: [Figure]) -> List<Text> { Ground.of(figures).rings.map(ring => spelled(ring)) }

test "a hole's ring goes the other way around" {
  expect rings_of([box(0, 0, 9, 9), box(3, 3, 6, 7)]) == ["0,0 9,0 9,9 0,9", "3,7 6,7 6,3 3,3"]
}

test "seams and covered stretches of the fence are in no ring" {
  expect rings_of([box(0, 0, 9, 9), box(0, 0, 4, 4), box(4, 0, 7, 2)])
    == ["7,0 9,0 9,9 0,9 0,4 4,4 4,2 7,2"]
  expect rings_of([box(0, 0, 9, 9), box(0, 0, 5, 9), box(5, 0, 9, 9)]) == []
}

test "a ring has a corner wherever two outlines cross" {
  wedge = Figure.polygon(Polygon([Point(-1, 0), Point(2, 1), Point(-1, 2)]).corners())
  expect rings_of([box(0, 0, 1, 2), wedge]) == ["0,0 1,0 1,2/3 0,1/3", "1,4/3 1,2 0,2 0,5/3"]
}

test "ground that meets at a corner is pinched there" {
  ground = Ground.of([box(0, 0, 2, 2), box(0, 0, 1, 1), box(1, 1, 2, 2)])
  expect ground.rings.size == 2 and spelled(ground.pinches) == "1,1"
}

test "only the circles that have ground on one side are kept" {
  ground = Ground.of([
    disk(0, 0, 20),
    disk(5, 5, 1),
    disk(5, 5, 4),
    box(4, 7, 6, 8),
    disk(50, 0, 1),
    box(-9, -9, -1, -1),
    disk(-5, -5, 1),
    disk(0, 15, 0),
  ])

  expect ground.island == round(0, 0, 20) and ground.ponds == [round(5, 5, 4), round(0, 15, 0)]
  expect ground.rings.size == 1
  expect Ground.of([disk(0, 0, 1), box(-2, -2, 2, 2)]).island is none
}

test "a circle can't touch an outline, even one that borders nothing" {
  touching = each(disk(20, 25, 3), disk(24, 22, 3), disk(21, 21, 0), disk(21, 19, 1))
  expect Ground.of([box(0, 0, 9, 9), box(20, 20, 21, 22), touching]) fails Clash {
    first: 1,
    second: 2,
  }
}
