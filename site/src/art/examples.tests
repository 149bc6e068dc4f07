import ../rules/camera { Camera }
import ../rules/settings { Settings }
import ../rules/volley { Volley }

test "each example fits a phone, and makes a volley of a modest size" {
  drawing = each(Example.all).drawing()
  expect Camera(390, 800, [drawing]) == Camera(390, 800, [Drawing()])
  expect Camera(1280, 800, [drawing]) == Camera(1280, 800, [Drawing()])
  expect 5 <= Volley(drawing, Settings {}).rockets.size <= 30
}
