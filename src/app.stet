// The state of the interface, and what the designer can do to it. This module knows nothing about
// the terminal.
import ./design { Control, Design }
import ./findings { Finding }
import ./geometry { Arrow }
import ./links { Line }
import ./preview { Preview }
import ./report { Row }
import ./scene { Layout }

// What the keys are doing.
pub type Mode = walking | reading(title: Text, rows: Frozen<List<Row>>)

// `selected` is the control that the designer is working on. The highlight goes with it where it
// can, but only the selection can be on a hidden or disabled control.
pub type App {
  pub readonly preview: Preview,

  // These follow from the preview, and are kept because they're slow to work out.
  pub readonly lines: Frozen<List<Line>> = Frozen.of([]),
  pub readonly findings: Frozen<List<Finding>> = Frozen.of([]),

  pub readonly selected: Size? = none,
  pub mode: Mode = :walking,
  pub shows_all_links: Bool = true,  // Otherwise only the selected control's are drawn.
}

pub fn App.new(take design: Design) -> App {
  var app = App { preview: Preview(Frozen.of(design), 0, :left_to_right) }
  app.refresh()
  app.go_to_start()
  app
}

// Brings the rest up to date with a new preview.
fn App.refresh(edit self) {
  @lines = Frozen.of(links.lines(@preview.navigation.value, @design().screen))
  @findings = Frozen.of(findings.of(@preview.navigation.value))
  if @selected is some(index) { @select(index) }
}

pub fn App.design(self) -> read Design { @preview.design.value }

pub fn App.selected_control(self) -> read Control? { @design().controls[try @selected] }

pub fn App.select(edit self, index: Size) {
  require index < @design().controls.size

  @selected = index
  @preview.try_highlight(index)
}

// Selects the next control, or the previous one if `step` is -1.
pub fn App.select_next(edit self, step: Int) {
  if @selected is some(index) { @select((index + step).floor_mod(@design().controls.size)) }
}

pub fn App.go_to_start(edit self) {
  if not @design().controls.is_empty() { @select(@preview.navigation.start else 0) }
}

pub fn App.press(edit self, arrow: Arrow) {
  @preview.press(arrow)
  if @preview.highlight is some(index) { @selected = index }
}

// Shows the next situation, or the previous one if `step` is -1.
pub fn App.show_next_situation(edit self, step: Int) {
  @show((@preview.situation_index + step).floor_mod(@design().situations.size), @preview.layout)
}

pub fn App.toggle_mirror(edit self) {
  is_mirrored = @preview.layout is :right_to_left
  @show(@preview.situation_index, if is_mirrored { :left_to_right } else { :right_to_left })
}

// The selection stays, so that one control can be compared across situations.
pub fn App.show(edit self, situation_index: Size, layout: Layout) {
  @preview = Preview(@preview.design, situation_index, layout)
  @refresh()
}
