import sim
import system { FakeDisk }
import ./design { Situation }

with Fs, Disk, FileInfo, FileControl = FakeDisk.new()

fn named(name: Str) -> Frozen<Design> { Frozen.of(Design { situations: [Situation { name }] }) }

test "a failing disk never damages the file, or makes our own save look like someone else's" {
  var storage = open("kiosk.json")
  storage.save("kiosk.json", named("first"))
  simulate(() => {
    for name in ["second", "third"] {
      storage.save("kiosk.json", named(name)) catch io.Error(_) {}
    }
  })

  for name in ["first", "second", "third"] {
    if storage.holds(named(name).value) { expect open("kiosk.json").saved == named(name) }
  }

  expect ["first", "second", "third"].has(open("kiosk.json").saved.situations[0].name)
  storage.save("kiosk.json", named("last"))
  expect open("kiosk.json").saved == named("last")
}

type Step = save | fail_to_save | remove

test "whatever came before, a save leaves any contents that aren't this run's unless it's forced" (
  is_new: Bool,
  steps: List<Step>,
  theirs: List<u8>,
) {
  if not is_new { io.save("kiosk.json", named("opened").value.to_json()) }
  var storage = open("kiosk.json")
  for at, step in steps.first_items(4) {
    match step {
      :save => storage.save("kiosk.json", named("saved {at}"))
      :fail_to_save => {
        room = replace(edit Fs.free_bytes, 0)
        expect storage.save("kiosk.json", named("failed {at}")) fails io.Error { .. }
        Fs.free_bytes = room
      }
      :remove => io.remove("kiosk.json")
    }
  }

  io.save("kiosk.json", theirs)
  expect storage.save("kiosk.json", named("last")) fails Conflict {}
  expect io.read("kiosk.json") == theirs

  storage.save("kiosk.json", named("last"), overwrites: true)
  expect open("kiosk.json").saved == named("last")
}

test "another program's change is still one after an overwrite that fails" {
  var storage = open("kiosk.json")
  storage.save("kiosk.json", named("first"))
  io.save("kiosk.json", "theirs")
  Fs.free_bytes = 0
  expect storage.save("kiosk.json", named("last"), overwrites: true) fails io.Error { .. }
  expect storage.drift("kiosk.json") == :changed
}

test "whatever a save that fails leaves in the file isn't taken for a change" {
  var storage = open("kiosk.json")
  storage.save("kiosk.json", named("first"))
  simulate(() => storage.save("kiosk.json", named("second")) catch io.Error(_) {})
  expect storage.drift("kiosk.json") is none
}
