// The diagrams, laid out to be read or printed.
import icons { Icon }
import ./challenge { ChallengeButton }
import ./diagrams { Diagram }
import ./drawings { GuideDrawing, Layers }
import ./game
import ./guide { Guide }
import ./layers
import ./printer
import ./removal { RemoveButton }
import ./ruler { Ruler }
import ./screen { Frame }
import ./sizing { SizeField }
import ./wording

pub view Booklet() {
  live written = diagrams.instructions(game.folding)
  live article = if 80 <= sizing.size < 90 { "an" } else { "a" }

  <article class="booklet leaflet light">
    <header>
      <hgroup>
        <h2 id={removal.heading_id} tabindex="-1">
          "{game.design_title}, in {@written.diagrams.size.with_noun("fold", "folds")}"
        </h2>
        <p>
          "Begin with {@article} {sizing.size} mm square of paper, white side up. "
          "The faint grid divides it into eighths, and a line with bars measures each flap."
        </p>
      </hgroup>
      <div class="actions">
        if not @written.diagrams.is_empty() { <ChallengeButton/> }
        <button on.click={printer.print(:diagrams)}><Icon name={icons.printer}/>"Print"</button>
      </div>
    </header>
    <SizeField/>
    if @written.diagrams.is_empty() {
      <p>"There’s nothing to draw yet. Go back to the table, and make a fold."</p>
    }
    <div class="panels">
      for diagram in @written.diagrams { <Panel diagram={diagram}/> }
      if not @written.diagrams.is_empty() { <LastPanel turns_over={@written.turns_over_last}/> }
    </div>
  </article>
}

view Panel(diagram: Diagram) {
  live stance = game.card.stance
  live arrow = Guide.of(diagram.fold, diagram.paper, @stance)
  live flap = guide.flap_tiles(diagram.fold, diagram.paper)
  live ruler = Ruler.of(@flap, diagram.fold.crease, @stance, @arrow)
  live landed = @flap.map(tile => tile.mirrored(diagram.fold.crease))
  live corners = screen.corners_of(diagram.paper.scraps.map(scrap => scrap.tile) + @landed, @stance)
  live frame = Frame.around_points(@corners + [@arrow.crest(), @arrow.end], 1.6)

  <figure class="step">
    <span class="step-number">"{diagram.number}"</span>
    if diagram.turns_over_first { <TurnSign/> }
    <svg viewBox={@frame.view_box()} role="img" aria-label="Diagram {diagram.number}">
      <Layers class="paper" shapes={layers.shapes_of(diagram.paper.scraps, @stance)}/>
      <path class="lands" d={layers.flat_lines(layers.silhouette_of(@landed), @stance)}/>
      <g class="ruler">
        <path class="backing" d={@ruler.line()}/>
        <path class="extension" d={@ruler.extension()}/>
        <path class="depth" d={@ruler.line()}/>
      </g>
      <GuideDrawing guide={@arrow}/>
    </svg>
    <div class="controls"><RemoveButton number={diagram.number}/></div>
    <figcaption>{wording.caption(diagram, @stance, sizing.size)}</figcaption>
  </figure>
}

view LastPanel(turns_over: Bool) {
  live frame = layers.frame_of(game.folding.paper, game.card.stance, 1.6)

  <figure class="finished">
    if turns_over { <TurnSign/> }
    <svg viewBox={@frame.view_box()} role="img" aria-label="The finished picture">
      <Layers class="paper" shapes={layers.shapes_of(game.folding.paper.scraps, game.card.stance)}/>
    </svg>
    <figcaption>
      {wording.last_caption(game.folding.paper, turns_over, game.card.stance, sizing.size)}
    </figcaption>
  </figure>
}

// The looped arrow that means "turn over" in any origami book.
view TurnSign() {
  <svg class="turn-sign" viewBox="0 0 32 20" aria-hidden="true">
    <path d="M2 15C8 18 21 16 21 8a5 5 0 0 0-10 0c0 8 12 10 18 6m-5-2 5 2-2 5"/>
  </svg>
}
