// The check: a page with a verdict on each of a design's tables, and then all their findings.
import ./design { Design }
import ./findings
import ./navigation { Navigation }
import ./pages { Row }
import ./scene { Layout, Scene, is_overlap }
import ./staging

// A summary comes first, with a row for each table.
pub fn rows(design: Design) -> List<Row> {
  var summary = List<Row>(), details = List<Row>()
  for situation in design.situations {
    for layout in Layout.all {
      navigation = staging.navigate(design, situation, layout)
      title = "{situation.name}, {layout.title}"
      summary.push(summary_row(title, navigation))
      found = findings.of(navigation)
      if not found.is_empty() {
        details.append([Row { text: "" }, Row { text: title, tone: :heading }])
      }

      for finding in found {
        details.append(
          pages.list(finding.title, finding.entries, if finding.is_fault { :bad } else { :plain })
        )
      }
    }
  }

  summary + details
}

spec fn has_usable(scene: Scene) -> Bool {
  any index in 0..scene.items.size { scene.is_usable(index) }
}

spec fn has_problem(navigation: Navigation) -> Bool {
  any index in 0..navigation.scene.items.size {
    navigation.is_unreachable(index)
      or navigation.is_dead_end(index)
      or any other in 0..index { is_overlap(navigation.scene, other, index) }
  }
}

fn summary_row(title: Str, navigation: Navigation) -> Row {
  // **The ✓.** A table has one exactly when it has a usable control, and no unreachable control,
  // dead end or overlap.
  claim result.text.starts_with("✓")
    == (has_usable(navigation.scene) and not has_problem(navigation))

  counts = count_problems(navigation)
  if navigation.start is none {
    if counts.is_empty() { return Row { text: "- {title}: no control is usable" } }
    return Row { text: "✗ {title}: no control is usable, {counts.join(", ")}", tone: :bad }
  }

  if counts.is_empty() {
    return Row { text: "✓ {title}: all can be reached", tone: :good }
  }

  Row { text: "✗ {title}: {counts.join(", ")}", tone: :bad }
}

// Returns a phrase such as "2 dead ends" for each kind of fault that the table has, and for its
// overlaps.
fn count_problems(navigation: Navigation) -> List<Text> {
  claim result.is_empty() == not has_problem(navigation)

  (missed, dead_ends) = (navigation.unreachable().size, navigation.dead_ends().size)
  overlaps = navigation.scene.overlaps().size
  var phrases = List<Text>()
  if missed > 0 { phrases.push("{missed} can't be reached") }
  if dead_ends > 0 {
    phrases.push(if dead_ends == 1 { "1 dead end" } else { "{dead_ends} dead ends" })
  }

  if overlaps > 0 {
    phrases.push(if overlaps == 1 { "1 overlap" } else { "{overlaps} overlaps" })
  }

  phrases
}
