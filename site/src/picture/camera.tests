test "wherever the thief is, she's in view" (width: u8, height: u8) {
  (across, down) = (300.0 + F64(width) * 10.0, 170.0 + F64(height) * 5.0)
  thief = Point { x: each(165.0, 600.0, 960.0), y: 330.0 }
  camera = Camera(across, down, thief.x)
  on_screen = camera.offset + thief * camera.scale
  expect 0.0 < on_screen.x < across and 0.0 < on_screen.y < down
}
