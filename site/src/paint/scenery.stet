// Paints the night, the town and the harbor. This works in the window's pixels.
import browser
import math { tau }
import ../rules/camera { Camera }
import ../rules/noise { noise }

const block_width = 30.0

pub fn paint(pen: CanvasRenderingContext2D, camera: Camera) {
  paint_night(pen, camera)
  paint_stars(pen, camera)
  paint_hills(pen, camera)
  paint_water(pen, camera)
  blocks = (camera.width / 2.0 / camera.scale / block_width).to_int_clamped(0, 200) + 1
  for block in -blocks..=blocks { paint_building(pen, camera, block) }
}

fn paint_night(pen: CanvasRenderingContext2D, camera: Camera) {
  night = pen.create_linear_gradient(0, 0, 0, camera.shore)
  night.add_color_stop(0, "#04050f")
  night.add_color_stop(0.6, "#0a0d26")
  night.add_color_stop(0.88, "#191641")
  night.add_color_stop(1, "#3d2352")
  pen.fill_style = night
  pen.fill_rect(0, 0, camera.width, camera.shore)
}

fn paint_stars(pen: CanvasRenderingContext2D, camera: Camera) {
  for star in 0..(camera.width * camera.shore / 4500.0).to_int_clamped(0, 900) {
    depth = noise(star, salt: 1)
    pen.fill_style = "rgb(205 215 255 / {0.5 * (1.0 - depth) * noise(star, salt: 2) + 0.06})"
    pen.begin_path()
    pen.arc(
      noise(star) * camera.width,
      depth * camera.shore,
      0.5 + 0.6 * noise(star, salt: 3),
      0,
      tau,
    )
    pen.fill()
  }
}

fn paint_hills(pen: CanvasRenderingContext2D, camera: Camera) {
  pen.fill_style = "#14122f"
  pen.begin_path()
  pen.move_to(0, camera.shore)
  for step in 0..=100 {
    x = camera.width * F64(step) / 100.0
    across = (x - camera.width / 2.0) / camera.scale
    height = 58.0 - 24.0 * (across / 260.0 + 0.5).cos() + 9.0 * (across / 83.0).sin()
    pen.line_to(x, camera.shore - height * camera.scale)
  }

  pen.line_to(camera.width, camera.shore)
  pen.fill()
}

fn paint_water(pen: CanvasRenderingContext2D, camera: Camera) {
  water = pen.create_linear_gradient(0, camera.shore, 0, camera.height)
  water.add_color_stop(0, "#1b1538")
  water.add_color_stop(0.35, "#0b0c22")
  water.add_color_stop(1, "#04050e")
  pen.fill_style = water
  pen.fill_rect(0, camera.shore, camera.width, camera.height - camera.shore)
}

// The town is lowest in the middle, to keep out of the picture's way.
fn paint_building(pen: CanvasRenderingContext2D, camera: Camera, block: Int) {
  tallest = 34.0 + 56.0 * min(F64(block.abs()) / 18.0, 1.0)
  floors = (2.0 + noise(block, salt: 4).powi(2) * tallest / 7.0).to_int_clamped(2, 15)
  (left, unit) = (camera.width / 2.0 + F64(block) * block_width * camera.scale, camera.scale)
  pen.fill_style = if block % 2 == 0 { "#070714" } else { "#0a0a1b" }
  height = (F64(floors) * 7.0 + 4.0) * unit
  pen.fill_rect(left, camera.shore - height, (22.0 + 9.0 * noise(block, salt: 5)) * unit, height)
  for room in 0..floors * 3 {
    brightness = noise(block, salt: 10 + room)
    if brightness < 0.72 { continue }
    (x, y) = (left + (3.5 + F64(room % 3) * 6.0) * unit, (6.0 + F64(room / 3) * 7.0) * unit)
    pen.fill_style = "rgb(255 205 130 / {(brightness - 0.62) * 1.8})"
    pen.fill_rect(x, camera.shore - y, 2.4 * unit, 2.6 * unit)
    pen.fill_style = "rgb(255 190 120 / 0.07)"
    pen.fill_rect(x - 4.0 * unit, camera.shore + y * 0.8, 10.0 * unit, 1)
  }
}
