import ./model
import ./samples { Sketch, sketched }

fn summary(missed: Int, dead_ends: Int) -> Text {
  match (missed, dead_ends) {
    (_, 0) => "{missed} can't be reached"
    (0, 1) => "1 dead end"
    (0, _) => "{dead_ends} dead ends"
    else => "{summary(missed, 0)}, {summary(0, dead_ends)}"
  }
}

fn listed(title: Str, names: [Text]) -> List<Text> {
  if names.is_empty() { [] } else { ["  {title}:"] + names.map(name => "    {name}") }
}

test "the check sums up every table, and lists its faults under its title" (sketch: Sketch) {
  design = sketched(sketch)
  page = rows(design).map(row => row.text)
  for at, kiosk in model.kiosks(design) {
    (title, missed) = ("{kiosk.situation().name}, {kiosk.layout.title}", kiosk.unreachable())
    dead_ends = kiosk.dead_ends()
    if kiosk.names().is_empty() {
      expect page[at] == "- {title}: no control is usable"
    } else if missed.is_empty() and dead_ends.is_empty() {
      expect page[at] == "✓ {title}: all can be reached"
    } else {
      expect page[at] == "✗ {title}: {summary(missed.size, dead_ends.size)}"
      heading = page.find(title) else panic("{title} has no details")
      faults = listed("Can't be reached", missed) + listed("Dead ends", dead_ends)
      expect page[heading + 1..=heading + faults.size] == faults
    }
  }
}
