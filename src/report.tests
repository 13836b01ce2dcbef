import ./model
import ./samples { Sketch, sketched }

test "the check sums up every table, and lists what can't be reached under its title" (
  sketch: Sketch,
) {
  design = sketched(sketch)
  page = rows(design).map(row => row.text)
  for at, kiosk in model.kiosks(design) {
    (title, missed) = ("{kiosk.situation().name}, {kiosk.layout.title}", kiosk.unreachable())
    if kiosk.names().is_empty() {
      expect page[at] == "- {title}: no control is usable"
    } else if missed.is_empty() {
      expect page[at] == "✓ {title}: all can be reached"
    } else {
      expect page[at] == "✗ {title}: {missed.size} can't be reached"
      heading = page.find(title) else panic("{title} has no details")
      expect page[heading + 1..=heading + 1 + missed.size]
        == ["  Can't be reached:"] + missed.map(name => "    {name}")
    }
  }
}
