// Puts into words what else changes when a control is put in another group.
import extra/tui
import ./design { Design }
import ./staging

// The situations' names get a third of the smallest terminal, which is 80 by 24.
const columns = 80
const max_rows = 8

// This leaves room for the rest of any sentence about the control.
const max_name_columns = 36

// Returns a sentence for each kind of change to the control at this index.
pub fn effects(before: Design, after: Design, index: Size) -> List<Text> {
  (was, now) = (before.controls[index], after.controls[index])
  if was.group == now.group { return [] }
  name = tui.truncate(now.name.replace("\n", " "), max_name_columns)

  var changes = List<Text>()
  for at, situation in after.situations {
    state = staging.state_of(situation, now)
    if state != staging.state_of(before.situations[at], was) {
      changes.push("{situation.name} (now {state.name})")
    }
  }

  var sentences = List<Text>()
  if not changes.is_empty() {
    count = changes.size.with_noun("situation", "situations")
    sentences.push(fitted_list("{name} has changed in {count}:", changes))
  }

  if before.keeps_order(was) {
    sentences.push("{name} has left a group that keeps its order.")
  }

  if after.keeps_order(now) {
    sentences.push("{name} has joined a group that keeps its order.")
  }

  sentences
}

// Lists the entries that fit, and counts the rest. Only one that's wider than a row is split.
fn fitted_list(opening: Str, entries: [Text]) -> Text {
  var text = Text(opening), left_out = 0
  for entry in entries {
    var longer = "{text} {entry},"
    if row_count(longer) > row_count(text) { longer = "{text}\n{entry}," }
    if row_count(longer) <= max_rows { text = longer } else { left_out += 1 }
  }

  if left_out == 0 { "{text.trim_suffix(",")}." } else { "{text}\nand {left_out} more." }
}

fn row_count(text: Str) -> Size { tui.wrap([tui.Run { text }], columns).size }
