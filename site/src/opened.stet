// The screen on which the sheet opens, to show its creases.
import icons { Icon }
import ./booklet { Booklet }
import ./cards
import ./creases { Bend }
import ./drawings { Layers, SwingDrawing }
import ./game
import ./layers
import ./motion
import ./paper { Paper, Side }
import ./sheet_to_fold { SheetToFold }

pub view Opened() {
  <main class="opened">
    <section class="sheet" aria-label="The opened sheet">
      <OpenSheet/>
      <Legend/>
      <Onward/>
    </section>
    <Booklet/>
    <SheetToFold/>
  </main>
}

view OpenSheet() {
  live stance = game.card.stance
  live frame = if motion.moving is none {
    layers.table_frame(Paper(), @stance)
  } else {
    motion.pose.frame
  }

  <svg id="sheet" viewBox={@frame.view_box()} role="img" aria-label="The sheet and its creases">
    if motion.moving is some(moving) {
      <SwingDrawing swing={moving} angle={motion.pose.angle}/>
    } else {
      <Layers shapes={layers.shapes_of(Paper().scraps, @stance)}/>
      <CreasePattern/>
    }
  </svg>
}

view CreasePattern() {
  live marks = creases.pattern(game.folding)
  live stance = game.card.stance

  <g class="pattern">
    for side in Side.all {
      tiles = creases.showing(game.folding.paper, side)
      <path class="shows-{side.name}" d={layers.flat_triangles(tiles, @stance)}/>
    }
    for bend in Bend.all {
      edges = @marks.filter((_, it) => it == bend).keys()
      <path class="bend {bend.name}" d={layers.flat_lines(edges, @stance)}/>
    }
  </g>
}

view Legend() {
  live used = creases.pattern(game.folding).values()

  <ul class="legend">
    for bend in Bend.all if @used.has(bend) {
      <li>
        <svg viewBox="0 0 2 1" aria-hidden="true">
          <path class="bend {bend.name}" d="M0,.5 2,.5"/>
        </svg>
        {bend.label}
      </li>
    }
    for side in Side.all {
      <li>
        <svg viewBox="0 0 2 1" aria-hidden="true">
          <path class="shows-{side.name}" d="M0,0H2V1H0Z"/>
        </svg>
        "Shows {side.name}"
      </li>
    }
  </ul>
}

view Onward() {
  <div class="onward">
    <a class="button" href="/?card={game.card.id}">
      <Icon name={icons.arrow_left}/>"Back to the table"
    </a>
    if cards.after(game.card) is some(next) {
      <a class="button" class.primary={game.is_solved} href="/?card={next.id}">
        "Next: {next.title}"<Icon name={icons.arrow_right}/>
      </a>
    }
  </div>
}
