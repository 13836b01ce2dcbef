// The questions that the designer answers by typing a name.
import unicode
import ./app { App }
import ./design { Name, Situation }
import ./edits

pub table Question | title: Str {
  new_control      | "Name of the new control"
  control_name     | "Rename the control"
  new_situation    | "Name of the new situation, a copy of this one"
  situation_name   | "Rename the situation"
}

pub fn ask(edit app: App, question: Question, suggestion: Str = "") {
  app.typed = suggestion
  app.mode = :asking(question)
}

// If the answer is refused, the question stays open.
pub fn answer(edit app: App, question: Question) {
  name = Name.of(unicode.trim(app.typed)) else {
    app.add_notice("A name can't be blank.")
    return
  }

  situation = app.preview.situation_index
  selected = app.selected
  is_accepted = app.change((edit design) => match question {
    :new_control => edits.add_control(edit design, name)
    :control_name =>
      edits.rename_control(edit design, selected else panic("a control is selected"), name)
    :new_situation =>
      design.situations.insert(situation + 1, Situation { ..design.situations[situation], name })
    :situation_name => design.situations[situation].name = name
  })

  if not is_accepted { return }

  app.mode = :walking
  if question is :new_situation { app.show_next_situation(1) }
  if question is :new_control {
    app.select(app.design().controls.size - 1)
    app.start_placing(:position)
  }
}
