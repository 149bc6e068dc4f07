// Puts a frame together. Whatever shines is painted on a layer of its own, which is then added to
// the scenery three times: as it is, blurred into a glow, and mirrored in the water.
import browser
import ../rules/camera { Camera }
import ./scenery

const glow_levels = 5
const ripple_height = 3.0

pub type Layers {
  camera: Camera,
  pixel_ratio: F64,
  screen: CanvasRenderingContext2D,
  backdrop: CanvasRenderingContext2D,
  light: CanvasRenderingContext2D,
  // Copies of the light, each half the size of the one before.
  glows: List<CanvasRenderingContext2D>,
}

// This resizes the canvas. It's none if the browser won't draw.
pub fn Layers.of(canvas: HTMLCanvasElement, camera: Camera, pixel_ratio: F64) -> Layers? {
  (width, height) = (camera.width * pixel_ratio, camera.height * pixel_ratio)
  screen = try sized(canvas, width, height)
  backdrop = try blank(width, height)
  backdrop.scale(pixel_ratio, pixel_ratio)
  scenery.paint(backdrop, camera)
  light = try blank(width, camera.shore * pixel_ratio)
  var glows = List<CanvasRenderingContext2D>()
  for level in 1..=glow_levels {
    glows.push(try blank(camera.width / 2.0.powi(level), camera.shore / 2.0.powi(level)))
  }

  Layers { camera, pixel_ratio, screen, backdrop, light, glows }
}

pub fn Layers.canvases(self) -> List<HTMLCanvasElement> {
  ([@screen, @backdrop, @light] + @glows).map(layer => layer.canvas)
}

fn blank(width: F64, height: F64) -> CanvasRenderingContext2D? {
  sized(try document.create_element("canvas").as<HTMLCanvasElement>(), width, height)
}

fn sized(canvas: HTMLCanvasElement, width: F64, height: F64) -> CanvasRenderingContext2D? {
  canvas.width = width.ceil().to_int_clamped(1, 16384)
  canvas.height = height.ceil().to_int_clamped(1, 16384)
  canvas.get_context("2d")
}

// `shine` is given a pen that works in the sky's units. `time` moves the ripples.
pub fn Layers.paint(self, time: F64, shine: fn(CanvasRenderingContext2D)) {
  @light.reset_transform()
  @light.clear_rect(0, 0, @light.canvas.width, @light.canvas.height)
  @enter_sky(@light)
  @light.global_composite_operation = :lighter
  shine(@light)
  @blur()

  @screen.set_transform(@pixel_ratio, 0, 0, @pixel_ratio, 0, 0)
  @screen.global_alpha = 1
  @screen.global_composite_operation = :source_over
  @screen.draw_image(@backdrop.canvas, 0, 0, @camera.width, @camera.height)
  @screen.global_composite_operation = :lighter
  @screen.draw_image(@light.canvas, 0, 0, @camera.width, @camera.shore)
  @screen.global_alpha = 0.65
  @screen.draw_image(@glows[1].canvas, 0, 0, @camera.width, @camera.shore)
  @reflect(time)
}

// Returns a pen in the sky's units, for marks that go over the frame and don't shine.
pub fn Layers.overlay(self) -> CanvasRenderingContext2D {
  @enter_sky(@screen)
  @screen.global_composite_operation = :source_over
  @screen
}

fn Layers.enter_sky(self, pen: CanvasRenderingContext2D) {
  pen.set_transform(@pixel_ratio, 0, 0, @pixel_ratio, 0, 0)
  pen.transform(@camera.scale, 0, 0, -@camera.scale, @camera.width / 2.0, @camera.shore)
  pen.global_alpha = 1
  pen.line_cap = :round
  pen.line_join = :round
}

// Shrinking a picture and stretching it again blurs it cheaply, and works in every browser.
fn Layers.blur(self) {
  for level, glow in @glows {
    glow.global_composite_operation = :copy_value
    stretch(if level == 0 { @light } else { @glows[level - 1] }, glow)
  }

  for level in reverse 1..glow_levels - 1 {
    @glows[level].global_composite_operation = :lighter
    stretch(@glows[level + 1], @glows[level])
  }
}

fn stretch(from: CanvasRenderingContext2D, onto: CanvasRenderingContext2D) {
  onto.draw_image(from.canvas, 0, 0, onto.canvas.width, onto.canvas.height)
}

// The whole sky is squeezed into the water upside down, in strips that sway.
fn Layers.reflect(self, time: F64) {
  glow = @glows[1].canvas
  strips = ((@camera.height - @camera.shore) / ripple_height).ceil()
  slice = F64(glow.height) / strips
  for strip in 0..strips.to_int_clamped() {
    row = F64(strip)
    sway = ((row * 1.9 + time * 2.2).sin() + (row * 0.7 - time * 1.3).sin()) * (2.0 + row * 0.16)
    @screen.global_alpha =
      (0.36 + 0.14 * (row * 2.6 + time * 1.7).sin()) * (1.0 - 0.7 * row / strips)
    (from, to) = (F64(glow.height) - (row + 1.0) * slice, @camera.shore + row * ripple_height)
    @screen.draw_image(glow, 0, from, glow.width, slice, sway, to, @camera.width, ripple_height)
  }
}
