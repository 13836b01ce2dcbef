import ./model
import ./samples { Sketch, sketched }

fn counted(count: Int, one: Str, several: Str) -> List<Text> {
  if count == 0 { [] } else { ["{count} {if count == 1 { one } else { several }}"] }
}

fn listed(title: Str, names: [Text]) -> List<Text> {
  if names.is_empty() { [] } else { ["  {title}:"] + names.map(name => "    {name}") }
}

test "the check sums up every table, and lists its faults under its title" (sketch: Sketch) {
  design = sketched(sketch)
  page = rows(design).map(row => row.text)
  for at, kiosk in model.kiosks(design) {
    (title, missed) = ("{kiosk.situation().name}, {kiosk.layout.title}", kiosk.unreachable())
    dead_ends = kiosk.dead_ends()
    counts = counted(missed.size, "can't be reached", "can't be reached")
      + counted(dead_ends.size, "dead end", "dead ends")
      + counted(kiosk.overlaps().size, "overlap", "overlaps")
    if kiosk.names().is_empty() and counts.is_empty() {
      expect page[at] == "- {title}: no control is usable"
    } else if kiosk.names().is_empty() {
      expect page[at] == "✗ {title}: no control is usable, {counts.join(", ")}"
    } else if counts.is_empty() {
      expect page[at] == "✓ {title}: all can be reached"
    } else {
      expect page[at] == "✗ {title}: {counts.join(", ")}"
      heading = page.find(title) else panic("{title} has no details")
      faults = listed("Can't be reached", missed) + listed("Dead ends", dead_ends)
      expect page[heading + 1..=heading + faults.size] == faults
    }
  }
}
