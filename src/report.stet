// The check of a whole design: every finding of every situation, in both layouts.
import ./design { Design }
import ./findings
import ./scene { Layout }
import ./staging

pub type Tone = plain | heading | fine | fault

pub data Row { text: Text, tone: Tone = :plain }

// A summary comes first, with a row for each table.
pub fn rows(design: Design) -> List<Row> {
  var summary = List<Row>(), details = List<Row>()
  for situation in design.situations {
    for layout in Layout.all {
      navigation = staging.navigate(design, situation, layout)
      title = "{situation.name}, {layout.title}"
      missed = navigation.unreachable().size
      summary.push(
        if navigation.start is none {
          Row { text: "- {title}: no control is usable" }
        } else if missed > 0 {
          Row { text: "✗ {title}: {missed} can't be reached", tone: :fault }
        } else {
          Row { text: "✓ {title}: all can be reached", tone: :fine }
        }
      )

      found = findings.of(navigation)
      if not found.is_empty() {
        details.append([Row { text: "" }, Row { text: title, tone: :heading }])
      }

      for finding in found {
        tone: Tone = if finding.is_fault { :fault } else { :plain }
        details.push(Row { text: "  {finding.title}:", tone })
        details.append(finding.entries.map(entry => Row { text: "    {entry}", tone }))
      }
    }
  }

  summary + details
}
