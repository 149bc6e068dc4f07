// The window's size, which the sky fills.
import browser
import page
import ../rules/camera { Camera }
import ../rules/drawing { Drawing }

// The firing plan takes this much of a wide window, or of a tall one. style.css has the same sizes.
const plan_width = 352
const plan_height_percent = 36

// In a window that's no wider than this, the strip has a row of its own. style.css has these too.
const narrow_width = 660
const strip_height = 40.0

var size = Window.size()
pub var pixel_ratio = sharpness()

// How far down the window the show's message starts, if it has one.
var message_top: F64? = none

pub live is_tall = @size.1 >= @size.0

pub fn camera_for(pictures: [Drawing]) -> Camera { Camera(@size.0, @size.1, pictures) }

pub fn camera_for_show(pictures: [Drawing]) -> Camera {
  camera = camera_for(pictures)
  if @message_top is some(top) { camera.above_message(top, pictures) } else { camera }
}

pub fn camera_below_strip(drawing: Drawing) -> Camera {
  Camera(
    @size.0,
    @size.1,
    [drawing],
    covered: if @size.0 <= narrow_width { strip_height } else { 0.0 },
  )
}

pub fn camera_beside_plan(drawing: Drawing) -> Camera {
  if @is_tall {
    Camera(@size.0, @size.1 * (100 - plan_height_percent) / 100, [drawing])
  } else {
    Camera(@size.0 - plan_width, @size.1, [drawing])
  }
}

task follow_window {
  loop {
    await Window.wait_for(["resize"])
    @size = Window.size()
    @pixel_ratio = sharpness()
  }
}

// Only the browser knows how many lines a message takes. One that's blank has no height.
pub fn follow_message() {
  await page.watch_rect(".message", found => {
    @message_top = if found is some(box) and box.height > 0.0 { box.y } else { none }
  })
}

// More than two pixels to a point would cost frames, and sparks would look no better.
fn sharpness() -> F64 { window.device_pixel_ratio.clamp(1.0, 2.0) }
