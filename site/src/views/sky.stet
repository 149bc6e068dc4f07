// The canvas, which is painted again whenever something on it changes.
import browser
import ../paint/layers { Layers }
import ../rules/camera { Camera }
import ../rules/drawing { Drawing }
import ../state/viewport

live camera = Camera(viewport.size.0, viewport.size.1, Drawing())

pub view Sky() {
  var layers: Layers? = none

  task fit {
    restart on @camera, viewport.pixel_ratio

    await next_draw()
    canvas = document.element("canvas#sky")
    @layers = Layers.of(canvas, @camera, viewport.pixel_ratio)
    if @layers is some(layers) {
      layers.paint(0.0, _ => {})
    }
  }

  <canvas id="sky" role="img" aria-label="The night sky"></canvas>
}
