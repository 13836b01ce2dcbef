import ./design { Design }
import ./samples { station }
import ./staging

fn entries(design: Design, situation: Size, title: Str) -> List<Text> {
  findings = of(staging.navigate(design, design.situations[situation]))
  finding = findings.first_where(found => found.title == title) else return []
  finding.entries
}

test "the unreachable controls and the one-way moves are listed" {
  expect entries(station(), 0, "Can't be reached") == ["Receipt"]
  expect entries(station(), 1, "One-way moves") == ["20 ↓ Cash"]
}

test "a control that's out of use is listed as that, and not as a fault" {
  expect entries(station(), 1, "Can't be reached") == []
  expect entries(station(), 1, "Disabled") == ["Receipt"]
  expect entries(station(), 2, "Hidden") == ["Cash"]
}

test "an override or a start that can't be used is listed with what takes its place" {
  var design = station()
  design.situations[2].start = "Cash"
  expect entries(design, 2, "Overrides set aside") == ["20 ↓ Card"]
  expect entries(design, 2, "Start replaced") == ["Cash by Petrol"]
}

test "controls that share a place are listed only where both are shown" {
  var design = station()
  design.controls[6].rect = design.controls[5].rect
  expect entries(design, 0, "Overlapping") == ["Card and Cash"]
  expect entries(design, 2, "Overlapping") == []
}
