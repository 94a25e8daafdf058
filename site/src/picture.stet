// Compares what the paper shows with what a card asks for.
import ./grid { Crease, Direction, Spot }
import ./paper { Side }

// A picture has a color at each spot that's inside its outline.
pub data Picture { colors: Map<Spot, Side> }

// A card's picture, laid over the paper's. `wrong` has each spot where the two differ.
pub type Comparison {
  pub readonly shown: Picture,
  pub readonly wanted: Picture,
  pub readonly wrong: List<Spot>,
}
  claim every spot: Spot {
    @wrong.has(spot) == (@shown.colors.get(spot) != @wanted.colors.get(spot))
  }

fn Comparison.new(take shown: Picture, take wanted: Picture) -> Comparison {
  unlike = shown.colors.keys().filter(spot => shown.colors.get(spot) != wanted.colors.get(spot))
  bare = wanted.colors.keys().filter(spot => not shown.colors.has(spot))
  Comparison { shown, wanted, wrong: unlike + bare }
}

// Both the outline and the colors have to agree.
pub fn Comparison.is_match(self) -> Bool {
  claim result == every spot: Spot { @shown.colors.get(spot) == @wanted.colors.get(spot) }

  @wrong.first() is none
}

// The share of all that either picture covers on which they agree. It's rounded down, so a near
// miss never reads as 100.
pub fn Comparison.percent(self) -> Int {
  covered = @shown.colors.size + @wanted.colors.count((spot, _) => not @shown.colors.has(spot))
  100 * (covered - @wrong.size) / max(covered, 1)
}

// Slides and turns the card to where it fits best, since nobody minds where on the table a picture
// is, or which way up.
pub fn compare(shown: Picture, card: Picture) -> Comparison {
  claim identical(result.shown, shown)

  var best = Comparison(shown, card), best_percent = -1, turned = copy card
  for _ in 0..4 {
    for columns in shifts(turned, shown, spot => spot.column) {
      for rows in shifts(turned, shown, spot => spot.row) {
        tried = Comparison(shown, turned.shifted(columns, rows))
        if tried.percent() > best_percent { (best_percent, best) = (tried.percent(), tried) }
      }
    }

    turned = turned.mirrored(:e).mirrored(:se)
  }

  best
}

// The shifts, along one axis, that leave the narrower picture within the wider one.
fn shifts(from: Picture, onto: Picture, coordinate: fn(Spot) -> Int) -> List<Int> {
  (own, other) = (from.colors.keys().map(coordinate), onto.colors.keys().map(coordinate))
  to_start = (other.min() else return []) - (own.min() else return [])
  to_end = (other.max() else return []) - (own.max() else return [])
  List.filled_by((to_end - to_start).abs() + 1, i => min(to_start, to_end) + i)
}

fn Picture.shifted(self, columns: Int, rows: Int) -> Picture {
  @moved(spot => Spot { ..spot, column: spot.column + columns, row: spot.row + rows })
}

pub fn Picture.mirrored(self, toward: Direction) -> Picture {
  @moved(spot => spot.tile().mirrored(Crease { toward, offset: 0 }).spot())
}

fn Picture.moved(self, to: fn(Spot) -> Spot) -> Picture {
  var colors = Map<Spot, Side>()
  for spot, side in @colors { colors[to(spot)] = side }
  Picture { colors }
}
