// The questions that the designer answers by typing a name.
import unicode
import ./app { App }
import ./design { Name }
import ./edits

pub table Question | title: Str {
  new_control      | "Name of the new control"
  control_name     | "Rename the control"
}

pub fn ask(edit app: App, question: Question, suggestion: Str = "") {
  app.typed = suggestion
  app.mode = :asking(question)
}

// If the answer is refused, the question stays open.
pub fn answer(edit app: App, question: Question) {
  name = Name.of(unicode.trim(app.typed)) else {
    app.notice = "A name can't be blank."
    return
  }

  match question {
    :new_control => if app.change((edit design) => edits.add_control(edit design, name)) {
      app.select(app.design().controls.size - 1)
      app.start_placing(:position)
    }
    :control_name => {
      index = app.selected_index()
      if app.change((edit design) => edits.rename_control(edit design, index, name)) {
        app.mode = :walking
      }
    }
  }
}
