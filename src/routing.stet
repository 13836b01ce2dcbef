// Finds a path of cells for a line between two controls, around the other controls and lines.
import ./geometry { Arrow, Rect, Screen }

// What a path pays, in columns of length.
const bend_cost = 4
const end_bend_cost = 10  // for a bend at either end, where an arrowhead would hide it
const crossing_cost = 4
const sharing_cost = 24  // for running along another line, or over the end of one
const control_cost = 60  // for each cell behind a control
const outline_cost = 2
const hugging_cost = 1  // for each cell beside a control

// The search for the cheapest path gives way to a direct one after trying this many steps.
const patience = 3000

// With this much weight on the distance that's left, no cost is worth a detour.
const direct_weight = 1000

pub data Cell { column: Int, row: Int }

pub fn Cell.next(self, arrow: Arrow) -> Cell {
  Cell { column: @column + arrow.columns, row: @row + arrow.rows }
}

pub fn Cell.is_in(self, rect: Rect) -> Bool {
  rect.column <= @column < rect.right() and rect.row <= @row < rect.bottom()
}

// A cell, and the direction in which a path enters it.
pub data Step { cell: Cell, arrow: Arrow }

// A path's first step leaves one control's border, and its last enters the other's.
pub type Route = List<Step> where it.size > 0

data Ground { cost: Int = 0, has_across: Bool = false, has_down: Bool = false }

// The kiosk's screen and the outline around it, with what's been drawn on each cell.
pub type Board { screen: Screen, cells: List<Ground> }

pub fn Board.new(screen: Screen, controls: [Rect]) -> Board {
  var board = Board {
    screen,
    cells: List.filled((screen.width + 2) * (screen.height + 2), Ground {}),
  }

  for rect in controls {
    for row in rect.row - 1..=rect.bottom() {
      for column in rect.column - 1..=rect.right() {
        cell = Cell { column, row }
        edit ground = board.cells[board.index(cell)]
        ground.cost = max(ground.cost, if cell.is_in(rect) { control_cost } else { hugging_cost })
      }
    }
  }

  board
}

fn Board.index(self, cell: Cell) -> Int { (cell.row + 1) * (@screen.width + 2) + cell.column + 1 }

// How many cells outside the screen this is. The outline is at 1.
fn Board.overhang(self, cell: Cell) -> Int {
  across = max(-cell.column, cell.column - @screen.width + 1)
  max(across, max(-cell.row, cell.row - @screen.height + 1))
}

fn Board.cost(self, step: Step) -> Int {
  ground = @cells[@index(step.cell)]
  is_vertical = step.arrow.is_vertical()
  is_shared = if is_vertical { ground.has_down } else { ground.has_across }
  traffic = if is_shared {
    sharing_cost
  } else if ground.has_down or ground.has_across {
    crossing_cost
  } else {
    0
  }

  outline = if @overhang(step.cell) == 1 { outline_cost } else { 0 }
  (if is_vertical { 2 } else { 1 }) + ground.cost + traffic + outline
}

// Where a line has to go. It leaves `from` by the side that `arrow` points at, and if it
// `arrives_straight`, it enters `to` in that direction too.
pub data Trip { from: Rect, arrow: Arrow, to: Rect, arrives_straight: Bool }

// If a line that's still to come has only one way out, this keeps other lines away from it.
pub fn Board.reserve_exit(edit self, trip: Trip) {
  if trip.exits()[..] is [exit] { @cells[@index(exit)].cost += sharing_cost }
}

// Finds a route, and records it so that later ones keep clear.
pub fn Board.route(edit self, trip: Trip) -> Route {
  route = @search(trip, 1, patience)
    else @search(trip, direct_weight, Int.max_value())
    else panic("a line may pass behind anything, so it always has a route")

  for at in 0..route.size - 1 {
    edit ground = @cells[@index(route[at].cell)]
    is_end_or_bend = at == 0 or at == route.size - 2 or route[at].arrow != route[at + 1].arrow
    if is_end_or_bend or route[at].arrow.is_vertical() { ground.has_down = true }
    if is_end_or_bend or not route[at].arrow.is_vertical() { ground.has_across = true }
  }

  route
}

// Whether a step enters the box through one of its sides, and not at a corner.
fn enters(step: Step, rect: Rect) -> Bool {
  cell = step.cell
  match step.arrow {
    :down => cell.row == rect.row and rect.column < cell.column < rect.right() - 1
    :up => cell.row == rect.bottom() - 1 and rect.column < cell.column < rect.right() - 1
    :right => cell.column == rect.column and rect.row < cell.row < rect.bottom() - 1
    :left => cell.column == rect.right() - 1 and rect.row < cell.row < rect.bottom() - 1
  }
}

fn Trip.ends_with(self, step: Step) -> Bool {
  enters(step, @to) and (step.arrow == @arrow or not @arrives_straight)
}

// The cells just outside the side that the line leaves by, apart from its corners.
fn Trip.exits(self) -> List<Cell> {
  if @arrow.is_vertical() {
    row = if @arrow is :up { @from.row - 1 } else { @from.bottom() }
    return List.filled_by(@from.width - 2, at => Cell { column: @from.column + 1 + at, row })
  }

  column = if @arrow is :left { @from.column - 1 } else { @from.right() }
  List.filled_by(@from.height - 2, at => Cell { column, row: @from.row + 1 + at })
}

fn Trip.distance_left(self, cell: Cell) -> Int {
  columns = max(0, max(@to.column - cell.column, cell.column - @to.right() + 1))
  rows = max(0, max(@to.row - cell.row, cell.row - @to.bottom() + 1))
  columns + 2 * rows
}

// A step that the search may take. Of paths that cost the same, it prefers the one whose exit is
// nearest the middle of both controls.
data Lead { priority: Int, off_center: Int, cost: Int, step: Step, previous: Step? }

fn is_ahead(first: Lead, second: Lead) -> Bool {
  (first.priority, first.off_center, -first.cost)
    < (second.priority, second.off_center, -second.cost)
}

fn Trip.off_center(self, exit: Cell) -> Int {
  (from, to) = (@from.middle(), @to.middle())
  if @arrow.is_vertical() {
    (2 * exit.column - from.0 - to.0).abs()
  } else {
    (2 * exit.row - from.1 - to.1).abs()
  }
}

// An A* search, in which `weight` multiplies the distance that's left.
fn Board.search(self, trip: Trip, weight: Int, max_steps: Int) -> Route? {
  var leads = Heap<Lead>(), taken = Map<Step, Step?>()
  for cell in trip.exits() {
    step = Step { cell, arrow: trip.arrow }
    cost = if trip.ends_with(step) { 0 } else { @cost(step) }
    priority = cost + weight * trip.distance_left(cell)
    leads.push(
      Lead { priority, off_center: trip.off_center(cell), cost, step, previous: none },
      is_ahead,
    )
  }

  while taken.size < max_steps {
    lead = try leads.pop(is_ahead)
    if taken.has(lead.step) { continue }
    taken[lead.step] = lead.previous
    if trip.ends_with(lead.step) { return retrace(taken, lead.step) }

    for arrow in Arrow.all {
      step = Step { cell: lead.step.cell.next(arrow), arrow }
      if arrow == lead.step.arrow.opposite() or @overhang(step.cell) > 1 or taken.has(step) {
        continue
      }

      is_last = trip.ends_with(step)
      turn = if is_last or lead.previous is none { end_bend_cost } else { bend_cost }
      bend = if arrow == lead.step.arrow { 0 } else { turn }
      cost = lead.cost + bend + (if is_last { 0 } else { @cost(step) })
      priority = cost + weight * trip.distance_left(step.cell)
      leads.push(Lead { ..lead, priority, cost, step, previous: lead.step }, is_ahead)
    }
  }

  none
}

fn retrace(taken: Map<Step, Step?>, last: Step) -> Route {
  var steps: List<Step> = [last]
  while taken[steps[steps.size - 1]] is some(previous) { steps.push(previous) }
  steps.reversed()
}
