// Turns scraps into shapes to draw. They're painted from the table upward, so each spot ends up
// with the color of its topmost layer.
import ./folding { Stance }
import ./grid { Point, Tile }
import ./paper { Paper, Scrap, Side }
import ./picture { Picture }
import ./screen { Frame, Vector }

// A flat piece of paper.
pub data Layer { side: Side, tiles: List<Tile> }

pub fn layers_of(scraps: [Scrap]) -> List<Layer> {
  // Each scrap is painted once, in its order, with the side that it has up.
  claim result.flat_map(painted) == scraps.map(scrap => (scrap.tile, scrap.side_up()))

  var layers = List<Layer>()
  for i, scrap in scraps {
    invariant layers.flat_map(painted) == scraps[..i].map(it => (it.tile, it.side_up()))

    if layers.last()?.side != scrap.side_up() or not scrap.is_flat_with(scraps[i - 1]) {
      layers.push(Layer { side: scrap.side_up(), tiles: [] })
    }

    spec before = layers
    spec top = layers.size - 1
    layers[layers.size - 1].tiles.push(scrap.tile)
    prove before == before[..top] + [before[top]]
    prove layers == before[..top] + [layers[top]]
  }

  layers
}

spec fn painted(layer: Layer) -> List<(Tile, Side)> { layer.tiles.map(tile => (tile, layer.side)) }

// A layer as SVG paths. `grid` has the sides of its squares.
pub data Shape { side: Side, fill: Text, outline: Text, grid: Text }

pub fn Layer.shape(self, project: fn(Point) -> Vector) -> Shape {
  Shape {
    side: @side,
    fill: triangles(@tiles, project),
    outline: lines(outline_of(@tiles), project),
    grid: lines(@tiles.map(tile => (tile.left, tile.right)), project),
  }
}

pub fn shapes_of(scraps: [Scrap], stance: Stance) -> List<Shape> {
  layers_of(scraps).map(layer => layer.shape(point => screen.place(point, stance)))
}

// A picture has just one shape for each color, so it gives away nothing about how it was folded.
pub fn shapes_of_picture(picture: Picture, stance: Stance) -> List<Shape> {
  Side.all.map(side => {
    tiles = picture.colors.filter((_, it) => it == side).keys().map(spot => spot.tile())
    Layer { side, tiles }.shape(point => screen.place(point, stance))
  })
}

pub fn frame_of(paper: Paper, stance: Stance, margin: F64) -> Frame {
  Frame.around(paper.scraps.map(scrap => scrap.tile), stance, margin)
}

// The table closes in as the packet shrinks, but always leaves room to fold outward.
pub fn table_frame(paper: Paper, stance: Stance) -> Frame {
  frame = frame_of(paper, stance, 2.2)
  Frame { ..frame, size: max(frame.size, 16.0) }
}

// The sides that belong to just one of the tiles.
pub fn outline_of(tiles: [Tile]) -> List<(Point, Point)> {
  var edges = Set<(Point, Point)>()
  for tile in tiles {
    for edge in tile.edges() {
      if edges.has(edge) { edges.swap_remove(edge) } else { edges.add(edge) }
    }
  }

  edges.keys()
}

// The outline of a pile of tiles, as it's seen from above.
pub fn silhouette_of(tiles: [Tile]) -> List<(Point, Point)> {
  outline_of(Set.of(tiles.map(tile => tile.spot().tile())).keys())
}

pub fn triangles(tiles: [Tile], project: fn(Point) -> Vector) -> Text {
  tiles
    .map(tile => "M{tile.corners().map(corner => project(corner).in_path()).join(" ")}Z")
    .join("")
}

pub fn lines(edges: [(Point, Point)], project: fn(Point) -> Vector) -> Text {
  edges.map(((from, to)) => "M{project(from).in_path()} {project(to).in_path()}").join("")
}

// These two are for what lies flat on the table.
pub fn flat_triangles(tiles: [Tile], stance: Stance) -> Text {
  triangles(tiles, point => screen.place(point, stance))
}

pub fn flat_lines(edges: [(Point, Point)], stance: Stance) -> Text {
  lines(edges, point => screen.place(point, stance))
}
