// The page that says what a repair did.
import ./design { OwnOverride }
import ./findings
import ./pages { Row }
import ./repair { Outcome, max_usable }

pub fn rows(outcomes: [Outcome]) -> List<Row> {
  var page = List<Row>()
  for outcome in outcomes {
    if not page.is_empty() { page.push(Row { text: "" }) }
    page.push(Row { text: "{outcome.situation}, {outcome.layout.title}", tone: :heading })
    if outcome.is_too_large {
      page.push(Row { text: "  Left alone, because it has over {max_usable} usable controls." })
    }

    page.append(pages.list("Taken off", described(outcome.taken_off)))
    page.append(pages.list("Added", described(outcome.added)))
    page.append(pages.list("Not repaired", outcome.not_repaired, :bad))
  }

  page
}

fn described(overrides: [OwnOverride]) -> List<Text> {
  overrides.map(own => findings.describe(own.control, own.arrow, own.to))
}
