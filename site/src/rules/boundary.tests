import ./fixtures { Sketch, at, corners_at, ell, untangled }
import ./geometry { foot, max_coordinate }

test "an L has its own ground and its edges, and not its notch, either way round" {
  corners = each(ell(), ell().reversed())
  expect twice_area_within(corners) == 2 * 32_670 * foot * foot
  for point in [at(20, 25), at(20, 99), at(110, 99), at(160, 99), at(110, 150), at(0, 198)] {
    expect encloses(corners, point)
  }

  for point in [at(160, 150), at(-1, 99), at(221, 99), at(111, 198), at(-1, 0), at(111, 100)] {
    expect not encloses(corners, point)
  }
}

test "the largest and the thinnest boundaries are measured exactly" {
  far = max_coordinate
  (low, high) = (Point { x: -far, y: -far }, Point { x: far, y: far })
  expect twice_area_within([low, Point { x: far, y: -far }, high]) == 4 * far * far
  sliver = [low, Point { x: far, y: far - 1 }, Point { x: far - 1, y: far - 2 }]
  expect twice_area_within(sliver) == 1 and not are_in_line(sliver)
  expect not encloses(sliver, at(0, 0))
}

test "sides that cross, touch or double back are found" {
  (places, found): (Str, (Int, Int)?) = each(
    ("0,0 9,0 0,9", none),
    ("0,0 5,0 9,0 9,9 5,1 0,9", none),
    ("0,0 9,9 9,0 0,9", some((0, 2))),
    ("0,0 9,0 0,9 9,9", some((1, 3))),
    ("0,0 9,0 9,9 5,0 0,9", some((0, 2))),
    ("0,0 9,0 5,5 9,9 0,9 5,5", some((1, 4))),
    ("0,0 9,0 5,0 5,9", some((0, 2))),
    ("5,0 9,0 0,0 5,9", some((1, 3))),
  )
  expect sides_that_meet(corners_at(places)) == found
}

// The model adds up the angles that the sides take up, as they're seen from the point.
fn is_enclosed_by_angles(corners: [Point], point: Point) -> Bool {
  var turned = 0.0
  for index, from in corners {
    to = corners[(index + 1) % corners.size]
    (x1, y1, x2, y2) = (from.x - point.x, from.y - point.y, to.x - point.x, to.y - point.y)
    (sine, cosine) = (x1 * y2 - x2 * y1, x1 * x2 + y1 * y2)
    if sine == 0 and cosine <= 0 { return true }
    turned += F64(sine).atan2(F64(cosine))
  }

  turned.abs() > 3.0
}

test "the ground inside agrees with a plain model, and with the area" (sketch: Sketch) {
  corners = untangled(sketch, 1) else return
  var inside = 0, on_sides = 0
  for x in -1..=13 {
    for y in -1..=13 {
      point = Point { x, y }
      expect encloses(corners, point) == is_enclosed_by_angles(corners, point)
      if sides_of(corners).any(side => side.has(point)) {
        on_sides += 1
      } else if encloses(corners, point) {
        inside += 1
      }
    }
  }

  // This is Pick's theorem, which a boundary that touched itself would break.
  expect twice_area_within(corners) == 2 * inside + on_sides - 2
}
