const square = Edges { left: 0, top: 0, right: 10, bottom: 10 }

test "rectangles that meet along an edge or at a corner share nothing" {
  (x, y) = each((10, 0), (-10, 3), (0, 10), (3, -10), (10, 10), (-10, -10))
  neighbor = Edges { left: x, top: y, right: x + 10, bottom: y + 10 }
  expect not square.overlaps(neighbor) and square.shared_area(neighbor) == 0
}

test "the shared area is counted in pixels" {
  expect square.shared_area(Edges { left: 9, top: 9, right: 20, bottom: 20 }) == 1
  expect square.shared_area(Edges { left: 7, top: -5, right: 20, bottom: 4 }) == 12
}

test "the shared depth is the shorter side of what's shared" {
  expect square.shared_depth(Edges { left: 7, top: -5, right: 20, bottom: 4 }) == 3
  expect square.shared_depth(Edges { left: -5, top: 4, right: 20, bottom: 6 }) == 2
  expect square.shared_depth(Edges { left: 15, top: 0, right: 20, bottom: 10 }) == 0
}

test "a rectangle with no area overlaps nothing" {
  expect not square.overlaps(Edges { left: 5, top: 2, right: 5, bottom: 8 })
}

test "the largest area fits" {
  limit = max_coordinate
  everything = Edges { left: -limit, top: -limit, right: limit, bottom: limit }
  expect everything.shared_area(everything) == 4_000_000_000_000_000_000
}

test "overhang is measured outward on each side" {
  larger = Edges { left: -1, top: -3, right: 12, bottom: 14 }
  expect Side.all.map(side => larger.overhang(square, side)) == [1, 2, 3, 4]
  expect square.is_inside(larger) and square.is_inside(square) and not larger.is_inside(square)
}
