// Draws a flap while it's in the air, partway through a fold.
import math { pi }
import ./fold { Fold }
import ./folding { Stance, Step }
import ./grid { Point }
import ./layers { Layer, Shape }
import ./paper { Paper, Side }
import ./screen { Hinge, Vector }

// The paper is seen in perspective from this far above the hinge.
const eye_height = 90.0

// Where a point's shadow falls, for each unit of its height.
const shadow_slant = Vector { x: 0.1, y: 0.22 }

pub data Swing { resting: List<Shape>, moving: List<Layer>, hinge: Hinge, stance: Stance }

pub fn Swing.of_fold(paper: Paper, fold: Fold, stance: Stance) -> Swing {
  flap = fold.flap(paper)
  Swing {
    resting: layers.shapes_of(paper.scraps.filter(scrap => not flap.has(scrap)), stance),
    moving: layers.layers_of(paper.scraps.filter(scrap => flap.has(scrap))),
    hinge: Hinge.of(fold.crease, stance, layers.frame_of(paper, stance, 0.0).center),
    stance,
  }
}

// To turn over is to swing all of the paper about its own middle.
pub fn Swing.of_step(step: Step, stance: Stance) -> Swing {
  if step.move is :fold(fold) { return Swing.of_fold(step.before, fold, stance) }
  middle = layers.frame_of(step.before, stance, 0.0).center
  Swing {
    resting: [],
    moving: layers.layers_of(step.before.scraps),
    hinge: Hinge { origin: middle, toward: Vector { x: 1.0 } },
    stance,
  }
}

// The angle runs from 0, where the flap began, to pi, where it has landed. Once it's past upright,
// its layers are seen from behind, and in the opposite order.
pub fn Swing.flap_at(self, angle: F64) -> List<Shape> {
  shapes = @moving.map(layer => layer.shape(point => @seen_at(point, angle)))
  if angle <= pi / 2.0 { return shapes }
  shapes.reversed()
    .map(shape => Shape { ..shape, side: if shape.side == :red { :white } else { :red } })
}

pub fn Swing.shadows_at(self, angle: F64) -> List<Text> {
  @moving.map(layer => layers.triangles(layer.tiles, point => {
    (below, height) = @raised(point, angle)
    below + shadow_slant * height.abs()
  }))
}

// The outline of the flap as it will lie when it's let go.
pub fn Swing.landing(self) -> Text {
  outline = layers.silhouette_of(@moving.flat_map(layer => layer.tiles))
  layers.lines(outline, point => @raised(point, pi).0)
}

// The angle that puts the pinched point under the pointer, or nearly flat if it can't reach.
pub fn Swing.angle_reaching(self, from: Vector, to: Vector) -> F64 {
  (@hinge.depth(to) / max(@hinge.depth(from), 0.1)).clamp(-0.98, 0.5).acos()
}

fn Swing.seen_at(self, point: Point, angle: F64) -> Vector {
  (below, height) = @raised(point, angle)
  @hinge.origin + (below - @hinge.origin) * (eye_height / (eye_height - height))
}

// The place on the table that's under the point, and the point's height above it.
fn Swing.raised(self, point: Point, angle: F64) -> (Vector, F64) {
  start = screen.place(point, @stance)
  depth = @hinge.depth(start)
  (start + @hinge.toward * (depth * (1.0 - angle.cos())), depth * angle.sin())
}
