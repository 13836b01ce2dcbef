// The page that lists the keys, and says what the picture's marks mean.
import ./pages { Row }

const page = """
    Looking
      arrows     move the highlight as a customer would; Home starts again
      Tab, /     select the next control (Shift-Tab: back), or one by name
      [ ]        show the previous or the next situation
      m          show the mirrored, right-to-left version, or go back
      l          draw only the selected control's links, or all of them
      c          check every situation, with the full lists of findings;
                 a table gets a ✗ for a fault, or for controls that overlap

    Controls
      a r x      add a control, rename it, remove it
      p z        place it, resize it; Z resizes the kiosk's screen
      g          put it in a group; arrows stay in a group while they can,
                 and the screen names the situations that this changes
      k          make its group keep its order when mirrored, as a keypad does
      o, arrow   override that move; in the mirrored version, only for that
      O, arrow   override it in this table alone: this situation, this layout;
                 an override by o that then loses is listed as "Overruled"

    Situations
      n R X      copy this situation to a new one, rename it, remove it
      h d        hide or disable the control here, or bring it back
      H D        the same for its whole group
      s          start the highlight on this control here

    The design
      f F        repair this table, or every table, with overrides of its own,
                 and take off those that repairs left and it no longer needs
      u U        undo, redo
      e          export the tables as shown, and warn if the file has changed
      q          quit; every change is saved as you go
      Alt        runs no command; a key within 50 ms of Esc counts as Alt

    The picture
      ◄──►       two moves that undo each other
      !╌╌►       a move that the opposite key doesn't undo
      *          an override, in magenta; (*) if its target is out of use
      @  ✗       the start; a control that can't be reached from it
      #          a dead end: it can be reached, but no keys lead back
      a b c      the control's group
      (Name)     a disabled control; ~Name~ is a hidden one, seen when selected
      ╔══╗       the selected control, which needn't be the highlighted one
    """

pub fn rows() -> List<Row> {
  page.lines()
    .map(line => Row { text: line, tone: if line.starts_with(" ") { :plain } else { :heading } })
}
