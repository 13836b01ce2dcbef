// The check: a page with a verdict on each of a design's tables, and then all their findings.
import ./design { Design }
import ./findings { Finding, Kind, has_kind }
import ./navigation { Navigation }
import ./pages { Row, Tone }
import ./scene { Layout, Scene, is_overlap }
import ./staging

// The findings that get a table a ✗, with the summary's words for one of each and for several.
table fails_as(kind: Kind) -> (Str, Str)? {
  :unreachable => ("can't be reached", "can't be reached")
  :dead_end    => ("dead end", "dead ends")
  :overlap     => ("overlap", "overlaps")
  else         => none
}

// A summary comes first, with a row for each table.
pub fn rows(design: Design) -> List<Row> {
  var summary = List<Row>(), details = List<Row>()
  for situation in design.situations {
    for layout in Layout.all {
      navigation = staging.navigate(design, situation, layout)
      title = "{situation.name}, {layout.title}"
      found = findings.of(navigation)
      summary.push(summary_row(title, navigation, found))
      if not found.is_empty() {
        details.append([Row { text: "" }, Row { text: title, tone: :heading }])
      }

      for finding in found {
        tone: Tone = if finding.kind.is_fault { :bad } else { :plain }
        details.append(pages.list(finding.kind.title, finding.entries, tone))
      }
    }
  }

  summary + details
}

spec fn has_usable(scene: Scene) -> Bool {
  any index in 0..scene.items.size { scene.is_usable(index) }
}

spec fn has_fault_or_overlap(navigation: Navigation) -> Bool {
  any index in 0..navigation.scene.items.size {
    navigation.is_unreachable(index)
      or navigation.is_dead_end(index)
      or any other in 0..index { is_overlap(navigation.scene, other, index) }
  }
}

fn summary_row(title: Str, navigation: Navigation, found: [Finding]) -> Row {
  proved require findings.of(navigation) returns _ and found == findings.of(navigation)

  // **The ✓.** A table has one exactly when it has a usable control, and no unreachable control,
  // dead end or overlap.
  claim result.text.starts_with("✓")
    == (has_usable(navigation.scene) and not has_fault_or_overlap(navigation))

  counts = count_failures(found)
  proof lists_show_fault_or_overlap(navigation)
  if navigation.start is none {
    if counts.is_empty() { return Row { text: "- {title}: no control is usable" } }
    return Row { text: "✗ {title}: no control is usable, {counts.join(", ")}", tone: :bad }
  }

  if counts.is_empty() {
    return Row { text: "✓ {title}: all can be reached", tone: :good }
  }

  Row { text: "✗ {title}: {counts.join(", ")}", tone: :bad }
}

// Returns a phrase such as "2 dead ends" for each finding that gets its table a ✗.
fn count_failures(found: [Finding]) -> List<Text> {
  claim result.is_empty()
    == not (has_kind(found, :unreachable)
      or has_kind(found, :dead_end)
      or has_kind(found, :overlap))

  found.filter_map(finding => {
    (one, several) = try fails_as(finding.kind)
    "{finding.entries.size} {if finding.entries.size == 1 { one } else { several }}"
  })
}

proof fn lists_show_fault_or_overlap(navigation: Navigation) {
  claim has_fault_or_overlap(navigation)
    == not (navigation.unreachable().is_empty()
      and navigation.dead_ends().is_empty()
      and navigation.scene.overlaps().is_empty())

  prove if navigation.scene.overlaps().first() is some(pair) {
    is_overlap(navigation.scene, pair.0, pair.1)
  }
}
