import sim
import system { FakeDisk }
import ./design { Situation }

with Fs, Disk, FileInfo, FileControl = FakeDisk.new()

fn named(name: Str) -> Frozen<Design> { Frozen.of(Design { situations: [Situation { name }] }) }

test "a failing disk never damages the file, or makes our own save look like someone else's" {
  var storage = open("kiosk.json")
  storage.save("kiosk.json", named("first"))
  simulate(() => {
    for name in ["second", "third"] {
      storage.save("kiosk.json", named(name)) catch io.Error(_) {}
    }
  })

  for name in ["first", "second", "third"] {
    if storage.holds(named(name).value) { expect open("kiosk.json").saved == named(name) }
  }

  expect ["first", "second", "third"].has(open("kiosk.json").saved.situations[0].name)
  storage.save("kiosk.json", named("last"))
  expect open("kiosk.json").saved == named("last")
}
