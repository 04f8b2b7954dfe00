const patch = Rectangle.at(50, 70, 40, 30)

expect push(patch, vec3(0.0, 0.0, 2.0)) == vec3(0.0, 0.0, 2400.0)

test "a patch whose cartons have parted doesn't pull" {
  expect push(patch, vec3(0.01, 0.0, -2.0)) == Vec3.zero()
  expect peak_pressure(patch, vec3(0.01, 0.0, -2.0)) == 0.0
}

test "a wedge of pressure acts a third of the way in from its deep end" {
  wedge = push(patch, vec3(1.0, 0.0, -5.0))  // It touches from x = 5 to x = 20.
  expect wedge.z.is_near(15.0 * 15.0 / 2.0 * 30.0, 1e-9)
  expect (wedge.x / wedge.z).is_near(15.0, 1e-9)
  expect peak_pressure(patch, vec3(1.0, 0.0, -5.0)) == 15.0
}

test "a patch lifts in the same place, however light its load" {
  scale = each(1e-12, 1e-6, 1e6)
  wedge = push(patch, vec3(scale, 0.0, -5.0 * scale))
  expect (wedge.z / scale).is_near(15.0 * 15.0 / 2.0 * 30.0, 1e-9)
}

type Tenths = Int where -10 <= it <= 10

test "agrees with a fine grid of separate springs" (
  along_x: Tenths,
  along_y: Tenths,
  depth: Tenths,
) {
  squeeze = vec3(F64(along_x) / 10.0, F64(along_y) / 10.0, F64(depth))
  var total = Vec3.zero<F64>()
  for column in 0..200 {
    for row in 0..150 {
      (x, y) = (F64(column) / 5.0 - 19.9, F64(row) / 5.0 - 14.9)
      force = max(0.0, squeeze.x * x + squeeze.y * y + squeeze.z) / 25.0
      total += vec3(force * x, force * y, force)
    }
  }

  found = push(patch, squeeze)
  expect found.z.is_near(total.z, 0.5) and (found.xy() - total.xy()).length() < 10.0
}
