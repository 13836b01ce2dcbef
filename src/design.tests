import ./samples { Sketch, sketched, station, station_json }

// Returns why the example is refused once this text in it has been replaced.
fn refusal(original: Str, replacement: Str) -> Text {
  _ = Design.from_json(station_json.replace(original, replacement)) catch e { return e.message }
  "accepted"
}

test "a design reads back as it was written" {
  design = each(station(), Design {})
  expect Design.from_json(design.to_json()) == design
}

test "a generated design reads back as it was written" (sketch: Sketch) {
  design = sketched(sketch)
  expect Design.from_json(design.to_json()) == design
}

test "groups are listed once each" { expect station().groups() == ["Fuel", "Amounts", "Payment"] }

test "names have to be distinct" {
  expect refusal(`"Diesel"`, `"Help"`) == `there's already a control called "Help"`
  expect refusal(`"Night"`, `"Normal"`) == `there's already a situation called "Normal"`
}

test "whatever is named has to exist" {
  expect refusal(`"start": "Petrol"`, `"start": "Gas"`) == `there's no control called "Gas"`
  expect refusal(`["Receipt"]`, `["Bill"]`) == `there's no control called "Bill"`
  expect refusal(`["Amounts",`, `["Sums",`) == `there's no group called "Sums"`
  expect refusal(`["Amounts"]`, `["Sums"]`) == `there's no group called "Sums"`
  expect refusal(`"to": "Cash"`, `"to": "Bill"`) == `there's no control called "Bill"`
}

test "an arrow has one override, which leads somewhere else" {
  expect refusal(`"down"`, `"up"}, {"arrow": "up"`) == `"20" has two overrides for up`
  expect refusal(`"to": "Cash"`, `"to": "20"`) == `"20" has an override that leads to itself`
}

// Returns why the example is refused once Night has these overrides of its own.
fn own_refusal(overrides: [Str]) -> Text {
  listed = overrides.map(fields => "\{\"layout\": \"right_to_left\", {fields}}").join(", ")
  refusal(`"Night",`, "\"Night\", \"own_overrides\": [{listed}],")
}

test "a table has one override of its own for an arrow, between two controls that exist" {
  stay = `"control": "20", "arrow": "down"`
  expect own_refusal([stay, `"control": "20", "arrow": "up", "to": "Cash"`]) == "accepted"
  expect own_refusal([stay, stay]) == `in "Night", right to left, "20" has two overrides for down`
  expect own_refusal([`"control": "20", "arrow": "up", "to": "20"`])
    == `in "Night", right to left, "20" has an override that leads to itself`
  expect own_refusal([`"control": "30", "arrow": "up"`]) == `there's no control called "30"`
  expect own_refusal([`"control": "20", "arrow": "up", "to": "30"`])
    == `there's no control called "30"`
}

test "a table's own override is the designer's, unless the file says that a repair made it" {
  (field, by_repair) = each(("", false), (`, "by_repair": true`, true))
  own = "\{\"layout\": \"left_to_right\", \"control\": \"20\", \"arrow\": \"up\"{field}}"
  design =
    Design.from_json(station_json.replace(`"Night",`, "\"Night\", \"own_overrides\": [{own}],"))
  expect design.situations[2].own_overrides.map(listed => listed.by_repair) == [by_repair]
}

test "every control is on the screen" {
  expect refusal(`"height": 19`, `"height": 17`) == `"Help" doesn't fit on the screen`
}

test "a value that's out of range, or a field that's unknown, is named" {
  expect refusal(`"column": 1,`, `"column": -1,`).contains("controls[0].rect.column")
  expect refusal(`"Diesel"`, `" "`).contains("can't be blank")
  expect refusal(`"group"`, `"grop"`).contains("grop")
  expect Design.from_json(`{"situations": []}`) fails Invalid { .. }
}
