// The state of the interface, and what the designer can do to it. This module knows nothing about
// the terminal.
import ./design { Control, Design }
import ./edits { Handle }
import ./findings { Finding }
import ./geometry { Arrow }
import ./links { Line }
import ./menus { Menu }
import ./overrides { Scope }
import ./pages { Row }
import ./preview { Preview }
import ./questions { Question }
import ./scene { Layout }

// What the keys are doing.
pub type Mode =
  | walking
  | placing(Handle, has_moved: Bool)
  | awaiting_arrow(Scope)  // to override
  | asking(Question)
  | choosing(Menu)
  | reading(title: Text, rows: Frozen<List<Row>>)

// What to go back to after an undo.
data Version { design: Frozen<Design>, situation_index: Size, layout: Layout, selected: Size? }

// `selected` is the control that the designer is working on. The highlight goes with it where it
// can, but only the selection can be on a hidden or disabled control.
pub type App {
  pub readonly preview: Preview,

  // These follow from the preview, and are kept because they're slow to work out.
  pub readonly lines: Frozen<List<Line>>,
  pub readonly findings: Frozen<List<Finding>>,

  pub readonly selected: Size? = none,
  past: List<Version> = [],
  future: List<Version> = [],
  pub mode: Mode = :walking,
  pub typed: Text = "",              // the answer to a question, so far
  pub choice: Size = 0,              // the row of a menu that Enter would choose
  pub readonly notice: Text = "",    // This is shown until the next key.
  pub save_problem: Text = "",       // This is shown until a save succeeds.
  pub shows_all_links: Bool = true,  // Otherwise only the selected control's are drawn.
}
  claim @lines.value == links.lines(@preview.navigation.value, @preview.design.screen)
  claim @findings.value == findings.of(@preview.navigation.value)

pub fn App.new(take design: Design) -> App {
  preview = Preview(Frozen.of(design), 0, :left_to_right)
  var app = App { lines: lines_of(preview), findings: findings_of(preview), preview }
  app.go_to_start()
  app
}

fn lines_of(preview: Preview) -> Frozen<List<Line>> {
  Frozen.of(links.lines(preview.navigation.value, preview.design.screen))
}

fn findings_of(preview: Preview) -> Frozen<List<Finding>> {
  Frozen.of(findings.of(preview.navigation.value))
}

fn App.set_preview(edit self, take preview: Preview) {
  (@lines, @findings) = (lines_of(preview), findings_of(preview))
  @preview = preview
  if @selected is some(index) { @select(index) }
}

pub fn App.design(self) -> read Design { @preview.design.value }

pub fn App.is_mirrored(self) -> Bool { @preview.layout is :right_to_left }

pub fn App.selected_control(self) -> read Control? { @design().controls[try @selected] }

// For the commands that are only offered while there's a selection.
pub fn App.selected_index(self) -> Size { @selected else panic("a control is selected") }

// Each key begins with no notice, and nothing replaces one: this adds a row below what's there. So
// a command makes its change first, and then says what came of it, in the order to be read.
pub fn App.add_notice(edit self, text: Str) {
  if not @notice.is_empty() { @notice.push('\n') }
  @notice.add(text)
}

pub fn App.clear_notice(edit self) { @notice.clear() }

pub fn App.select(edit self, index: Size) {
  require index < @design().controls.size

  @selected = index
  @preview.try_highlight(index)
}

// Selects the next control, or the previous one if `step` is -1.
pub fn App.select_next(edit self, step: Int) {
  if @selected is some(index) { @select((index + step).floor_mod(@design().controls.size)) }
}

pub fn App.go_to_start(edit self) {
  if not @design().controls.is_empty() { @select(@preview.navigation.start else 0) }
}

pub fn App.press(edit self, arrow: Arrow) {
  @preview.press(arrow)
  if @preview.highlight is some(index) { @selected = index }
}

// Shows the next situation, or the previous one if `step` is -1.
pub fn App.show_next_situation(edit self, step: Int) {
  @show((@preview.situation_index + step).floor_mod(@design().situations.size), @preview.layout)
}

pub fn App.toggle_mirror(edit self) {
  @show(@preview.situation_index, if @is_mirrored() { :left_to_right } else { :right_to_left })
}

// The selection stays, so that one control can be compared across situations.
pub fn App.show(edit self, situation_index: Size, layout: Layout) {
  @set_preview(Preview(@preview.design, situation_index, layout))
}

fn App.version(self) -> Version {
  Version {
    design: @preview.design,
    situation_index: @preview.situation_index,
    layout: @preview.layout,
    selected: @selected,
  }
}

// Where the version's situation or control has been removed, the last one takes its place.
fn App.restore(edit self, version: Version) {
  design = version.design
  @selected = Size.of(min(version.selected else 0, design.controls.size - 1))
  @set_preview(
    Preview(design, min(version.situation_index, design.situations.size - 1), version.layout)
  )
}

// Every edit comes through here. One that would leave the design invalid changes nothing, and is
// explained in the notice. Returns whether it was accepted.
pub fn App.change(edit self, apply: fn(edit Design)) -> ignorable Bool {
  var design = copy @design()
  apply(edit design)
  design.check() catch e {
    @add_notice("Not done: {e.message}.")
    return false
  }

  if design != @design() {
    before = @version()
    @past.push(before)
    @future.clear()
    @restore(Version { ..before, design: Frozen.of(design) })
  }

  true
}

pub fn App.undo(edit self) {
  version = @past.pop() else {
    @add_notice("There's nothing to undo.")
    return
  }

  @future.push(@version())
  @restore(version)
}

pub fn App.redo(edit self) {
  version = @future.pop() else {
    @add_notice("There's nothing to redo.")
    return
  }

  @past.push(@version())
  @restore(version)
}

// Controls are placed from left to right, since the mirrored version follows from that.
pub fn App.start_placing(edit self, handle: Handle) {
  if @is_mirrored() { @toggle_mirror() }
  @mode = :placing(handle, has_moved: false)
}

// All the steps of one placing are undone together. What can be redone is kept until it's accepted.
pub fn App.drag(edit self, arrow: Arrow, cells: Int) {
  :placing(handle, has_moved) = @mode else panic("only placing drags")
  (selected, undo_count) = (@selected, @past.size)
  future = replace(edit @future, [])
  @change((edit design) => edits.drag(edit design, handle, selected, arrow, cells))
  @future = future
  if @past.size > undo_count {
    if has_moved { @past.truncate(undo_count) }
    @mode = :placing(handle, has_moved: true)
  }
}

pub fn App.accept_placing(edit self) {
  if @mode is :placing(_, true) { @future.clear() }
  @mode = :walking
}

pub fn App.cancel_placing(edit self) {
  if @mode is :placing(_, true) {
    @restore(@past.pop() else panic("a placing that has moved can be undone"))
  }

  @mode = :walking
}
