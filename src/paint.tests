test "colors have their published CIELAB values" {
  (color, lab) = each(
    (Color { red: 0, green: 0, blue: 0 }, vectors.vec3(0.0, 0.0, 0.0)),
    (Color { red: 10, green: 10, blue: 10 }, vectors.vec3(2.74, 0.0, 0.0)),
    (Color { red: 128, green: 128, blue: 128 }, vectors.vec3(53.59, 0.0, 0.0)),
    (Color { red: 255, green: 255, blue: 255 }, vectors.vec3(100.0, 0.0, 0.0)),
    (Color { red: 255, green: 0, blue: 0 }, vectors.vec3(53.24, 80.09, 67.2)),
    (Color { red: 0, green: 255, blue: 0 }, vectors.vec3(87.73, -86.18, 83.18)),
    (Color { red: 0, green: 0, blue: 255 }, vectors.vec3(32.3, 79.19, -107.86)),
  )

  expect color_difference(color.lab(), lab) < 0.02
}
