// The measuring line that shows how deep a flap is.
import ./folding { Stance }
import ./grid { Crease, Tile }
import ./guide { Guide }
import ./screen { Hinge, Vector }

// Where there's a choice, the line runs this far from the arrow, on the side that it bows away
// from.
const room_for_arrow = 2.5
const half_bar = 0.7

// The line runs from the flap's farthest point to its `foot` on the crease. A flap can overhang its
// dashes, and then the foot is joined to `anchor`, which is the nearest point of them.
pub data Ruler { tip: Vector, foot: Vector, anchor: Vector }

pub fn Ruler.of(flap: [Tile], crease: Crease, stance: Stance, arrow: Guide) -> Ruler {
  hinge = Hinge.of(crease, stance, Vector {})
  along = hinge.toward.sideways()
  corners = flap.flat_map(tile => tile.corners())
  farthest = corners.map(it => crease.reach(it)).min()
  rulers = corners.filter(it => crease.reach(it) == farthest).map(corner => {
    tip = screen.place(corner, stance)
    foot = tip + hinge.toward * hinge.depth(tip)
    (first, last) = ((arrow.crease.0 - foot).dot(along), (arrow.crease.1 - foot).dot(along))
    Ruler { tip, foot, anchor: foot + along * F64(0).clamp(first, last) }
  })

  wanted = arrow.start.dot(along) + room_for_arrow
  rulers.min_by(it => ((it.anchor - it.foot).length(), (it.tip.dot(along) - wanted).abs()))
    else panic("a fold that was allowed has a flap")
}

// The line, with a bar across each end.
pub fn Ruler.line(self) -> Text {
  bar = (@foot - @tip).unit().sideways() * half_bar
  [(@tip, @foot), (@tip - bar, @tip + bar), (@foot - bar, @foot + bar)]
    .map(((from, to)) => "M{from.in_path()} {to.in_path()}")
    .join("")
}

pub fn Ruler.extension(self) -> Text { "M{@foot.in_path()} {@anchor.in_path()}" }
