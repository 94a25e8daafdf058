// The drawings that several parts of the page share. Their colors are in style.css.
import ./folding { Stance }
import ./guide { Guide }
import ./layers { Shape }
import ./picture { Picture }
import ./screen { Frame }
import ./swing { Swing }

pub view Layers(shapes: [Shape], ...g) {
  <g ...>
    for i, shape in shapes key i {
      <g class="layer {shape.side.name}">
        <path class="shade" d={shape.outline}/>
        <path class="fill" d={shape.fill}/>
        <path class="grid" d={shape.grid}/>
        <path class="edge" d={shape.outline}/>
      </g>
    }
  </g>
}

// The flap catches less light as it comes upright.
pub view SwingDrawing(swing: Swing, angle: F64) {
  <Layers class="resting" shapes={swing.resting}/>
  <g class="cast-shadow">
    for i, shadow in swing.shadows_at(angle) key i { <path d={shadow}/> }
  </g>
  <Layers
    class="flap"
    shapes={swing.flap_at(angle)}
    style.filter="brightness({1.0 - 0.22 * angle.sin().powi(2)})"
  />
}

// The halo lets the lines be seen on either color.
pub view GuideDrawing(guide: Guide) {
  <g class="guide">
    <path class="halo" d="{guide.dashes()}{guide.arrow()}{guide.arrowhead()}"/>
    <path class="dashes" d={guide.dashes()}/>
    <path class="arrow" d={guide.arrow()}/>
    <path d={guide.arrowhead()}/>
    if guide.has_dot {
      <circle class="dot" cx={guide.start.x} cy={guide.start.y} r="0.34"/>
    }
  </g>
}

pub view PictureDrawing(picture: Picture, stance: Stance, label: Str) {
  live tight = Frame.around(picture.colors.keys().map(spot => spot.tile()), stance, 0.0)
  live frame = Frame { ..@tight, size: @tight.size * 1.25 }

  <svg class="picture" viewBox={@frame.view_box()} role="img" aria-label={label}>
    <Layers shapes={layers.shapes_of_picture(picture, stance)}/>
  </svg>
}
