test "boxes that only touch don't overlap" {
  first = Rect { column: 0, row: 0, width: 5, height: 3 }
  expect first.overlaps(Rect { ..first, column: 4, row: 2 })
  expect not first.overlaps(Rect { ..first, column: 5 })
  expect not first.overlaps(Rect { ..first, row: 3 })
}

test "a box may reach the screen's edge, but not pass it" {
  corner = Rect { column: 47, row: 16, width: 5, height: 3 }
  expect Screen {}.holds(corner)
  expect not Screen {}.holds(Rect { ..corner, width: 6 })
  expect not Screen {}.holds(Rect { ..corner, row: 17 })
}

test "an arrow and its opposite cancel out" {
  arrow = each(Arrow.all)
  expect arrow.columns + arrow.opposite().columns == 0 and arrow.rows + arrow.opposite().rows == 0
}
