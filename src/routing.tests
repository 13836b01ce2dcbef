fn box_at(column: Int, row: Int) -> Rect { Rect { column, row, width: 7, height: 3 } }

fn trip(from: Rect, arrow: Arrow, to: Rect) -> Trip {
  Trip { from, arrow, to, arrives_straight: true }
}

test "controls that are in line are joined by a straight line down their middle" {
  var board = Board(Screen {}, [box_at(0, 0), box_at(0, 5)])
  route = board.route(trip(box_at(0, 0), :down, box_at(0, 5)))
  expect route.map(step => (step.cell.column, step.cell.row)) == [(3, 3), (3, 4), (3, 5)]
}

test "a second line keeps clear of the first" {
  var board = Board(Screen {}, [box_at(0, 0), box_at(0, 5)])
  first = board.route(trip(box_at(0, 0), :down, box_at(0, 5)))
  second = board.route(trip(box_at(0, 5), :up, box_at(0, 0)))
  expect second.size == 3 and second[0].cell.column != first[0].cell.column
}

test "a line goes around a control that's in its way" {
  between = box_at(10, 4)
  var board = Board(Screen {}, [box_at(0, 4), between, box_at(20, 4)])
  expect not board.route(trip(box_at(0, 4), :right, box_at(20, 4)))
    .any(step => step.cell.is_in(between))
}

test "controls that touch need no line" {
  var board = Board(Screen {}, [box_at(0, 0), box_at(7, 0)])
  expect board.route(trip(box_at(0, 0), :right, box_at(7, 0))).size == 1
}

test "a line crosses the largest screen, against its arrow" {
  var board = Board(Screen { width: 500, height: 500 }, [box_at(0, 0), box_at(493, 497)])
  expect board.route(trip(box_at(0, 0), :up, box_at(493, 497))).size < 1100
}

type Small = Int where 0 <= it <= 9

test "any two controls are joined by an unbroken line" (
  places: [(Small, Small); 3],
  arrow: Arrow,
  arrives_straight: Bool,
) {
  boxes = places.map(((column, row)) => box_at(column, row))
  var board = Board(Screen { width: 16, height: 12 }, boxes)
  route = board.route(Trip { from: boxes[0], arrow, to: boxes[1], arrives_straight })
  expect route[0].arrow == arrow and route[0].cell.next(arrow.opposite()).is_in(boxes[0])
  expect route[route.size - 1].cell.is_in(boxes[1])
  for at in 1..route.size {
    expect route[at - 1].cell.next(route[at].arrow) == route[at].cell
  }
}
