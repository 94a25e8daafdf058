// The marks that folding leaves on the sheet, as they're seen on its white side.
import ./folding { Folding }
import ./grid { Point, Spot, Tile }
import ./paper { Paper, Scrap, Side }

pub table Bend | label: Str {
  valley       | "Valley fold"
  mountain     | "Mountain fold"
  reopened     | "Folded and opened again"
}

// Each edge of the open sheet's tiles that has been bent.
pub fn pattern(folding: Folding) -> Map<(Point, Point), Bend> {
  var marks = Map<(Point, Point), Bend>()
  for step in folding.steps {
    for edge, _ in bends(step.before) { marks[edge] = :reopened }
  }

  for edge, bend in bends(folding.paper) { marks[edge] = bend }
  marks
}

// In a valley the white sides are face to face, so the lower scrap has its white side up.
fn bends(paper: Paper) -> Map<(Point, Point), Bend> {
  var lower_sides = Map<(Point, Point), Side>(), found = Map<(Point, Point), Bend>()
  for scrap in paper.scraps {
    for edge in scrap.home.edges() {
      lower = lower_sides.get_or_insert(edge, scrap.side_up())
      if lower != scrap.side_up() {
        found[edge] = if lower == :white { :valley } else { :mountain }
      }
    }
  }

  found
}

// The parts of the open sheet that show this color in the finished picture.
pub fn showing(paper: Paper, side: Side) -> List<Tile> {
  var tops = Map<Spot, Scrap>()
  for scrap in paper.scraps { tops[scrap.tile.spot()] = scrap }
  tops.values().filter(top => top.side_up() == side).map(top => top.home)
}
