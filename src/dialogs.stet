// The pages and boxes that cover the workspace.
import extra/term_ui as ui
import extra/tui { Style }
import ./app { App }
import ./picture
import ./questions { Question }
import ./report { Row, Tone }

table style_of(tone: Tone) -> Style {
  :plain   => Style {}
  :heading => Style { bold: true }
  :fine    => Style { color: :green }
  :fault   => picture.fault
}

// A page of text that scrolls.
pub fn page(edit app: App, title: Str, rows: [Row]) {
  ui.panel(title, height: :fill, padding: (1, 0), () => {
    ui.scroll_list(title, rows.size, at => ui.text(rows[at].text, style: style_of(rows[at].tone)))
  })

  ui.label("↑ ↓ PgUp PgDn scroll  Esc close", style: picture.faint)
  if ui.is_pressed(:escape) or ui.is_pressed(:char('q')) { app.mode = :walking }
}

pub fn ask(edit app: App, question: Question) {
  ui.dialog("question", question.title, () => {
    if ui.text_input("answer", edit app.typed) { questions.answer(edit app, question) }
    if app.notice.is_empty() {
      ui.label("Enter accept  Esc cancel", style: picture.faint)
    } else {
      ui.text(app.notice, style: picture.fault)
    }

    if ui.is_pressed(:escape) { app.mode = :walking }
  })
}
