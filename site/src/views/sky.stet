// The canvas, which hears the pointer, and is painted again whenever something on it changes.
import browser
import ../paint/diagram
import ../paint/fireworks
import ../paint/layers { Layers }
import ../paint/sketch
import ../rules/drawing { Spot }
import ../rules/show { Show }
import ../rules/vector { Vector }
import ../state/crosshair
import ../state/draft
import ../state/gift
import ../state/inspector
import ../state/planner
import ../state/preview
import ../state/screen
import ../state/studio
import ../state/theater
import ../state/toolbox
import ../state/viewport

live camera = match screen.current {
  :studio => viewport.camera_below_strip(draft.drawing)
  :plan => viewport.camera_beside_plan(draft.drawing)
  :invitation => viewport.camera_for(gift.card?.pictures else [draft.drawing])
  :show(show) => viewport.camera_for_show(show.card.pictures)
}

live description = if screen.is_watching {
  "The night sky over a harbor"
} else {
  "The night sky, with {draft.drawing.strokes.size.with_noun("line", "lines")}"
}

var layers: Layers? = none

// After its graphics are reset, a browser gives each canvas back empty. This counts those times.
var restores = 0

// The pointer that began the gesture. Any other, such as a resting palm, is ignored.
var holder = 0

pub view Sky() {
  task fit {
    restart on @camera, viewport.pixel_ratio, @restores

    await next_draw()
    @layers = Layers.of(document.element("canvas#sky"), @camera, viewport.pixel_ratio)
    for canvas in @layers?.canvases() else [] { canvas.on_contextrestored(_ => @restores += 1) }
    paint()
  }

  task repaint {
    run while not screen.is_watching
    restart on studio.strokes,
      preview.ghost,
      preview.hover,
      crosshair.is_shown,
      toolbox.tool,
      draft.settings,
      planner.turn,
      screen.current,
      inspector.picked

    _ = await Window.next_frame()
    paint()
  }

  // The clock only moves in a frame, so there's no need to wait for another.
  task animate {
    run while screen.is_watching
    restart on theater.time, screen.current

    paint()
  }

  <canvas
    id="sky"
    class="tool-{toolbox.tool.name}"
    class.watching={screen.is_watching}
    data-edits=""
    role="img"
    aria-label={@description}
    tabindex={if screen.is_watching { none } else { some(0) }}
    on.keydown={if not screen.is_watching { crosshair.press(event) }}
    on.keyup={if not screen.is_watching { crosshair.show_after_tab(event) }}
    on.blur={crosshair.hide()}
    on.pointerdown={press(event)}
    on.pointermove={move(event)}
    on.pointerup={if event.id == @holder { studio.release() }}
    on.pointercancel={if event.id == @holder { studio.cancel_gesture() }}
    on.pointerleave={preview.hover_over(none)}
  ></canvas>
}

fn press(event: PointerEvent) {
  if screen.is_watching or event.button != 0 { return }
  crosshair.hide()
  if studio.gesture is not none and event.id != @holder { return }
  @holder = event.id
  studio.press(spot_under(event))
}

fn move(event: PointerEvent) {
  if event.id == @holder and not crosshair.is_shown { studio.drag(spot_under(event)) }
  if not event.touch and not screen.is_watching { preview.hover_over(spot_under(event)) }
}

fn spot_under(event: PointerEvent) -> Spot {
  @camera.frame().nearest_spot(@camera.to_sky(Vector { x: event.x, y: event.y }))
}

fn paint() {
  target = @layers else return
  match screen.current {
    :studio => paint_studio(target)
    :plan => paint_plan(target)
    :invitation => target.paint(0.0, _ => {})
    :show(show) => paint_theater(target, show)
  }
}

fn paint_studio(target: Layers) {
  target.paint(0.0, pen => sketch.paint_lines(pen, studio.strokes, 1.0))
  sketch.paint_lines(target.overlay(), preview.ghost, 0.6)
  if toolbox.tool == :eraser and preview.hover is some(spot) {
    sketch.paint_eraser(target.overlay(), spot)
  }

  if crosshair.is_shown {
    sketch.paint_crosshair(target.overlay(), crosshair.spot, @camera.scale)
  }
}

fn paint_plan(target: Layers) {
  target.paint(0.0, pen => sketch.paint_lines(pen, studio.strokes, 0.1))
  diagram.paint(target.overlay(), planner.volley, inspector.picked, @camera.scale)
  fireworks.paint_barges(target.overlay(), planner.volley)
}

fn paint_theater(target: Layers, show: Show) {
  target.paint(theater.time, pen => fireworks.paint_show(pen, show, theater.time, @camera.scale))
  for volley in show.volleys { fireworks.paint_barges(target.overlay(), volley) }
}
