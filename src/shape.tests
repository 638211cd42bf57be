// Lets the tests of cut-outs be written with the same shapes as any other test.

pub fn figure_of(shape: Shape) -> Figure {
  match shape.kind {
    :polygon(polygon) => :polygon(polygon.corners.bare())
    :disk(disk) => :disk(disk)
    :remainder(_) => panic("a figure has no cut-outs")
  }
}

pub fn figures_of(shapes: [Shape]) -> List<Figure> { shapes.map(shape => figure_of(shape)) }
