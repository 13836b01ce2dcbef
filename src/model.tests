// A plain model of the rules in README.md and NOTES.md. It calls none of the code that it checks.
import ./design { Control, Design, Override, OwnOverride, Situation }
import ./geometry { Arrow, Rect }
import ./scene { Layout, State }

// One situation in one layout.
pub data Kiosk { design: Design, situation_index: Size, layout: Layout }

pub fn kiosks(design: Design) -> List<Kiosk> {
  var all = List<Kiosk>()
  for situation_index in 0..design.situations.size {
    for layout in Layout.all { all.push(Kiosk { design, situation_index, layout }) }
  }

  all
}

pub fn Kiosk.situation(self) -> read Situation { @design.situations[@situation_index] }

fn Kiosk.control(self, name: Str) -> read Control {
  @design.controls.first_where(control => control.name == name) else panic("there's no {name}")
}

pub fn Kiosk.state(self, name: Str) -> State {
  situation = @situation()
  for (listed, state) in [(situation.hidden, State.hidden), (situation.disabled, State.disabled)] {
    if listed.controls.any(other => other == name) { return state }
    if listed.groups.any(group => group == @control(name).group) { return state }
  }

  :usable
}

pub fn Kiosk.names(self, state: State = :usable) -> List<Text> {
  @design.controls.map(control => Text(control.name)).filter(name => @state(name) == state)
}

pub fn Kiosk.keeps_order(self, name: Str) -> Bool {
  @design.unmirrored_groups.any(group => group == @control(name).group)
}

// The whole screen is flipped, and then each group that keeps its order is flipped back in place.
pub fn Kiosk.rect(self, name: Str) -> Rect {
  control = @control(name)
  if @layout is :left_to_right { return control.rect }
  rect = flipped(control.rect, 0, @design.screen.width)
  if not @keeps_order(name) { return rect }

  edges = @design.controls
    .filter(other => other.group == control.group)
    .map(member => flipped(member.rect, 0, @design.screen.width))
    .flat_map(member => [member.column, member.column + member.width])
    .sorted()
  flipped(rect, edges[0], edges[edges.size - 1])
}

fn flipped(rect: Rect, left: Int, right: Int) -> Rect {
  Rect { ..rect, column: left + right - rect.column - rect.width }
}

fn Kiosk.reading_order(self, name: Str) -> (Int, Int, Text) {
  rect = @rect(name)
  is_mirrored = @layout is :right_to_left
  (rect.row, if is_mirrored { -(rect.column + rect.width) } else { rect.column }, name)
}

pub fn Kiosk.start(self) -> Text? {
  if @situation().start is some(chosen) and @state(chosen) is :usable { return chosen }
  @names().min_by(name => @reading_order(name))
}

pub fn Kiosk.own_override(self, name: Str, arrow: Arrow) -> OwnOverride? {
  @situation().own_overrides
    .first_where(own => own.layout == @layout and own.control == name and own.arrow == arrow)
}

// Returns where the arrow's overrides lead, with the one that counts most first.
fn Kiosk.overrides(self, name: Str, arrow: Arrow) -> List<Text?> {
  is_mirrored = @layout is :right_to_left
  is_swapped = is_mirrored and not @keeps_order(name) and arrow is :left | :right
  var targets = List<Text?>()
  for override in @control(name).overrides {
    if override.mirrored_only {
      if is_mirrored and override.arrow == arrow { targets.insert(0, override.to) }
    } else if override.arrow == (if is_swapped { opposite(arrow) } else { arrow }) {
      targets.push(override.to)
    }
  }

  if @own_override(name, arrow) is some(own) { targets.insert(0, own.to) }
  targets
}

pub fn Kiosk.is_overridden(self, from: Str, arrow: Arrow) -> Bool {
  @overrides(from, arrow).any(to => if to is some(name) { @state(name) is :usable } else { true })
}

pub fn Kiosk.is_set_aside(self, from: Str, arrow: Arrow) -> Bool {
  not @overrides(from, arrow).is_empty() and not @is_overridden(from, arrow)
}

pub fn Kiosk.is_own_set_aside(self, from: Str, arrow: Arrow) -> Bool {
  @own_override(from, arrow) is some(own) and own.to is some(to) and @state(to) is not :usable
}

pub fn Kiosk.target(self, from: Str, arrow: Arrow) -> Text? {
  for override in @overrides(from, arrow) {
    to = try override
    if @state(to) is :usable { return to }
  }

  (_, front, low, high) = turned(@rect(from), arrow)
  var ahead = @names().filter(other => turned(@rect(other), arrow).0 >= front)
  group = @control(from).group
  if group is not none and ahead.any(other => @control(other).group == group) {
    ahead.retain(other => @control(other).group == group)
  }

  ahead.min_by(other => {
    (_, _, other_low, other_high) = turned(@rect(other), arrow)
    is_in_line = other_low < high and low < other_high
    off_center = (low + high - other_low - other_high).abs()
    (not is_in_line, @length(from, arrow, other), off_center, @reading_order(other))
  })
}

fn Kiosk.length(self, from: Str, arrow: Arrow, to: Str) -> Int {
  (_, front, low, high) = turned(@rect(from), arrow)
  (back, _, other_low, other_high) = turned(@rect(to), arrow)
  aside = if other_low >= high {
    other_low - high
  } else if other_high <= low {
    low - other_high
  } else {
    0
  }

  back - front + 2 * aside
}

// Returns a box's back, front and two sides, as if the arrow pointed right. A row is two units.
fn turned(rect: Rect, arrow: Arrow) -> (Int, Int, Int, Int) {
  (left, right) = (rect.column, rect.column + rect.width)
  (top, bottom) = (rect.row * 2, (rect.row + rect.height) * 2)
  match arrow {
    :right => (left, right, top, bottom)
    :left => (-right, -left, top, bottom)
    :down => (top, bottom, left, right)
    :up => (-bottom, -top, left, right)
  }
}

table opposite(arrow: Arrow) -> Arrow {
  :up    => :down
  :down  => :up
  :left  => :right
  :right => :left
}

pub fn Kiosk.is_one_way(self, from: Str, arrow: Arrow) -> Bool {
  @target(from, arrow) is some(to) and @target(to, opposite(arrow)) != from
}

// Returns the fewest presses that lead from the start to each control that can be reached.
pub fn Kiosk.distances(self) -> Map<Text, Int> {
  var distances = Map<Text, Int>(), edge = List<Text>()
  if @start() is some(start) { edge.push(start) }
  for presses in 0..@design.controls.size {
    for name in edge { distances[name] = presses }
    next = edge.flat_map(name => Arrow.all.filter_map(arrow => @target(name, arrow)))
    edge = Set.of(next.filter(name => not distances.has(name))).keys()
  }

  distances
}

pub fn Kiosk.unreachable(self) -> List<Text> {
  distances = @distances()
  @names().filter(name => not distances.has(name))
}

// Where each arrow leads from each usable control.
type Moves = Map<Text, List<Text?>>

fn Kiosk.moves(self) -> Moves {
  Map.of(@names(), name => (name, Arrow.all.map(arrow => @target(name, arrow))))
}

// Returns the controls that can be reached, but from which no presses lead back to the start.
pub fn Kiosk.dead_ends(self) -> List<Text> {
  start = @start() else return []
  standing(@moves(), start).dead_ends
}

pub fn Kiosk.sound(self) -> List<Text> {
  start = @start() else return []
  standing(@moves(), start).sound
}

data Standing { reached: List<Text>, dead_ends: List<Text>, sound: List<Text> }

fn standing(moves: Moves, start: Str) -> Standing {
  seen = spread(moves, start)
  reached = moves.keys().filter(name => seen.has(name))
  dead_ends = reached.filter(name => not spread(moves, name).has(start))
  Standing { reached, dead_ends, sound: reached.filter(name => not dead_ends.has(name)) }
}

// Returns the control, and all those that some presses lead to from it.
fn spread(moves: Moves, from: Str) -> Set<Text> {
  var seen = Set<Text>(), waiting: List<Text> = [from]
  while waiting.pop() is some(name) {
    if seen.add(name) { waiting.append(row_of(moves, name).filter_map(to => to)) }
  }

  seen
}

fn row_of(moves: Moves, name: Str) -> edit List<Text?> {
  moves.get(name) else panic("{name} isn't usable")
}

pub fn Kiosk.with_own(self, own: OwnOverride) -> Kiosk {
  var kiosk = copy self
  kiosk.design.situations[@situation_index].own_overrides.push(own)
  kiosk
}

pub fn Kiosk.without_own(self, own: OwnOverride) -> Kiosk {
  var kiosk = copy self
  kiosk.design.situations[@situation_index].own_overrides.retain(other => other != own)
  kiosk
}

// Returns the table as it would be with no overrides of its own.
pub fn Kiosk.shared_only(self) -> Kiosk {
  var kiosk = copy self
  kiosk.design.situations[@situation_index].own_overrides.clear()
  kiosk
}

// Whether a shared override would decide the arrow, but the table's own gives a different move.
pub fn Kiosk.is_overruled(self, from: Str, arrow: Arrow) -> Bool {
  if @own_override(from, arrow) is none or @is_own_set_aside(from, arrow) { return false }
  without = @shared_only()
  @state(from) is :usable
    and without.is_overridden(from, arrow)
    and without.target(from, arrow) != @target(from, arrow)
}

// Whether it's this override of the control that's overruled, and not one that comes before it.
pub fn Kiosk.overrules(self, from: Str, override: Override) -> Bool {
  Arrow.all.any(
    arrow => @is_overruled(from, arrow)
      and @is_overridden_by(from, arrow, other => other == override)
      and (override.mirrored_only
        or not @is_overridden_by(from, arrow, other => other.mirrored_only))
  )
}

// Whether the arrow would be overridden if the only overrides were the shared ones that pass.
fn Kiosk.is_overridden_by(self, from: Str, arrow: Arrow, passes: fn(Override) -> Bool) -> Bool {
  var kiosk = @shared_only()
  for edit control in kiosk.design.controls { control.overrides.retain(passes) }
  kiosk.is_overridden(from, arrow)
}

// Returns what repairs have left in this table, from the oldest.
pub fn Kiosk.leftovers(self) -> List<OwnOverride> {
  @situation().own_overrides.filter(own => own.layout == @layout and own.by_repair)
}

pub fn Kiosk.is_needless(self, own: OwnOverride) -> Bool {
  without = @without_own(own)
  Set.of(@unreachable()).has_all(Set.of(without.unreachable()))
    and Set.of(@dead_ends()).has_all(Set.of(without.dead_ends()))
}

// Whether the designer has the say on this arrow. A leftover isn't hers, and comes before what is.
pub fn Kiosk.is_designers(self, from: Str, arrow: Arrow) -> Bool {
  is_left_over = @own_override(from, arrow) is some(own) and own.by_repair
  if is_left_over and not @is_own_set_aside(from, arrow) { return false }
  @is_overridden(from, arrow)
}

// Returns the override that a repair adds next, by trying every arrow with every target.
pub fn Kiosk.best_addition(self) -> OwnOverride? {
  start = try @start()
  moves = @moves()
  before = standing(moves, start)
  if before.sound == @names() { return none }
  var qualified = List<(Text, Arrow, Text, Int)>()
  for from in @names() {
    for arrow in Arrow.all {
      if @is_overridden(from, arrow) or @own_override(from, arrow) is not none { continue }
      for to in @names() {
        if turned(@rect(to), arrow).0 < turned(@rect(from), arrow).1 { continue }
        var changed = copy moves
        row_of(edit changed, from)[Int(arrow)] = to
        if is_gain(before, standing(changed, start)) {
          qualified.push((from, arrow, to, one_way_count(changed)))
        }
      }
    }
  }

  (from, arrow, to, _) = try qualified.min_by(
    ((from, arrow, to, one_way)) => (
      @length(from, arrow, to),
      one_way,
      (@reading_order(from), @reading_order(to)),
      arrow is :left | :right,
    )
  )

  OwnOverride { layout: @layout, control: from, arrow, to, by_repair: true }
}

fn is_gain(before: Standing, after: Standing) -> Bool {
  after.sound.any(name => not before.sound.has(name))
    and before.sound.all(name => after.sound.has(name))
    and before.reached.all(name => after.reached.has(name))
    and after.dead_ends.all(name => before.dead_ends.has(name))
}

fn one_way_count(moves: Moves) -> Int {
  moves.keys().sum(
    from => Arrow.all.count(
      arrow => row_of(moves, from)[Int(arrow)] is some(to)
        and row_of(moves, to)[Int(opposite(arrow))] != from
    )
  )
}

fn Kiosk.cells(self, name: Str) -> Set<(Int, Int)> {
  rect = @rect(name)
  Set.of(
    List.filled_by(
      rect.width * rect.height,
      at => (rect.column + at % rect.width, rect.row + at / rect.width),
    )
  )
}

// Returns each pair of controls that are shown and share a cell, in the design's order.
pub fn Kiosk.overlaps(self) -> List<(Text, Text)> {
  shown =
    @design.controls.map(control => Text(control.name)).filter(name => @state(name) != :hidden)
  cells = shown.map(name => @cells(name))
  var pairs = List<(Text, Text)>()
  for first in 0..shown.size {
    for second in first + 1..shown.size {
      if cells[first].has_any(cells[second]) { pairs.push((shown[first], shown[second])) }
    }
  }

  pairs
}
