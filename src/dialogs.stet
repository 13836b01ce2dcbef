// The pages and boxes that cover the workspace.
import extra/term_ui as ui
import extra/tui { Style }
import ./app { App }
import ./menus { Menu }
import ./pages { Row, Tone }
import ./picture
import ./questions { Question }

const menu_height = 12

table style_of(tone: Tone) -> Style {
  :plain   => Style {}
  :heading => Style { bold: true }
  :good    => Style { color: :green }
  :bad     => picture.fault
}

// A page of text that scrolls.
pub fn page(edit app: App, title: Str, rows: [Row]) {
  ui.panel(title, height: :fill, padding: (1, 0), () => {
    ui.scroll_list(title, rows.size, at => ui.text(rows[at].text, style: style_of(rows[at].tone)))
  })

  ui.label("↑ ↓ PgUp PgDn scroll  Esc close", style: picture.faint)
  if ui.is_pressed(:escape) or ui.is_pressed(:char('q')) { app.mode = :walking }
}

pub fn ask(edit app: App, question: Question) {
  ui.dialog("question", question.title, () => {
    if ui.text_input("answer", edit app.typed) { questions.answer(edit app, question) }
    if app.notice.is_empty() {
      ui.label("Enter accept  Esc cancel", style: picture.faint)
    } else {
      ui.text(app.notice, style: picture.fault)
    }

    if ui.is_pressed(:escape) { app.mode = :walking }
  })
}

pub fn choose(edit app: App, menu: Menu) {
  ui.dialog("menu", menus.title(app, menu), () => {
    is_entered = ui.text_input("filter", edit app.typed, placeholder: "type a name")
    if ui.has_changed("filter", app.typed) { app.choice = 0 }
    entries = menus.entries(app, menu)
    app.choice = ui.list(
      "entries",
      entries.size,
      app.choice,
      takes_focus: false,
      height: :fixed(menu_height),
      at => { ui.label(entries[at].text) },
    )

    ui.label("↑ ↓ select  Enter choose  Esc cancel", style: picture.faint)
    if is_entered and entries.get(app.choice) is some(entry) {
      menus.choose(edit app, entry.action)
    }

    if ui.is_pressed(:escape) { app.mode = :walking }
  })
}
