// The check of a whole design: every finding of every situation, in both layouts.
import ./design { Design }
import ./findings
import ./navigation { Navigation }
import ./scene { Layout }
import ./staging

pub type Tone = plain | heading | fine | fault

pub data Row { text: Text, tone: Tone = :plain }

// A summary comes first, with a row for each table.
pub fn rows(design: Design) -> List<Row> {
  var summary = List<Row>(), details = List<Row>()
  for situation in design.situations {
    for layout in Layout.all {
      navigation = staging.navigate(design, situation, layout)
      title = "{situation.name}, {layout.title}"
      faults = count_faults(navigation)
      summary.push(
        if navigation.start is none {
          Row { text: "- {title}: no control is usable" }
        } else if not faults.is_empty() {
          Row { text: "✗ {title}: {faults.join(", ")}", tone: :fault }
        } else {
          Row { text: "✓ {title}: all can be reached", tone: :fine }
        }
      )

      found = findings.of(navigation)
      if not found.is_empty() {
        details.append([Row { text: "" }, Row { text: title, tone: :heading }])
      }

      for finding in found {
        tone: Tone = if finding.is_fault { :fault } else { :plain }
        details.push(Row { text: "  {finding.title}:", tone })
        details.append(finding.entries.map(entry => Row { text: "    {entry}", tone }))
      }
    }
  }

  summary + details
}

// Returns a phrase such as "2 dead ends" for each kind of fault that the table has.
fn count_faults(navigation: Navigation) -> List<Text> {
  (missed, dead_ends) = (navigation.unreachable().size, navigation.dead_ends().size)
  var phrases = List<Text>()
  if missed > 0 { phrases.push("{missed} can't be reached") }
  if dead_ends > 0 {
    phrases.push(if dead_ends == 1 { "1 dead end" } else { "{dead_ends} dead ends" })
  }

  phrases
}
