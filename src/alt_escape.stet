// The input parser reads Esc and a quick second key as Alt and that key, unless the second is Esc
// too. Then it gives two presses of Esc, so Alt-Esc would close a dialog. This mends that.
import colors
import screen_io { ScreenIo }

const escape = '\x1b'

// Turns each Alt-Esc into Ctrl-Alt-Space, which is just as long and does nothing. Two Escs before a
// `[` or an `O` are Alt and a key such as an arrow, which the parser knows.
fn disarmed(take input: List<u8>) -> List<u8> {
  for at in 1..input.size {
    if input[at - 1] == escape
        and input[at] == escape
        and input.get(at + 1) is not some('[' | 'O') {
      input[at] = 0
    }
  }

  input
}

// Passes each call on to the terminal of the `with` around this one's.
pub data WithoutAltEscape {}

pub WithoutAltEscape is ScreenIo {
  fn read(self, max_bytes: Size) -> ScreenIo.read {
    input = ScreenIo.read(max_bytes)
    if input is :bytes(bytes) { :bytes(disarmed(bytes)) } else { input }
  }

  fn size(self) -> (Int, Int) { ScreenIo.size() }
  fn palette(self) -> colors.ColorSupport { ScreenIo.palette() }
  fn is_full_screen(self) -> Bool { ScreenIo.is_full_screen() }
  fn hold(self) { ScreenIo.hold() }
  fn release(self) { ScreenIo.release() }
  fn draw(self, text: Str) -> ScreenIo.draw { ScreenIo.draw(text) }
  fn write(self, text: Str) { ScreenIo.write(text) }
  fn wait_for_resize(self) -> ScreenIo.wait_for_resize { ScreenIo.wait_for_resize() }
  fn suspend(self) -> ScreenIo.suspend { ScreenIo.suspend() }
}
