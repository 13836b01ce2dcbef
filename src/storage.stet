// The design's file.
import io
import ./design { Design }
import ./plain_file { PlainFile }

// How long a save waits for another run's, while the screen is frozen.
pub const max_wait = 2s

// `contents` is what the file was last seen to hold, and `attempt` is what was last written to it.
// A save that fails may have left either. `original` is what it held when it was opened or last
// saved, which `contents` isn't after an overwrite that fails.
pub type Storage {
  pub readonly saved: Frozen<Design>,
  contents: Frozen<List<u8>>? = none,
  attempt: Frozen<List<u8>>? = none,
  original: Frozen<List<u8>>? = none,
  is_in_doubt: Bool = false,
  has_saved: Bool = false,  // in this run
}
  claim if @has_saved and not @is_in_doubt { is_same(@contents, @saved.value.to_json().bytes) }

fn is_same(known: Frozen<List<u8>>?, found: [u8]) -> Bool {
  known is some(bytes) and bytes.value == found
}

// Someone else has saved the file, and saving now would lose their work.
pub data Conflict {}

pub Conflict is Shown {
  fn text(self) -> LogLine { "another program has changed the file" }
}

// A file that doesn't exist yet is an empty design.
pub fn open(path: Path) -> Storage {
  bytes = io.read(path) catch io.Error { reason: :missing, .. } {
    return Storage { saved: Frozen.of(Design {}) }
  }

  contents = Frozen.of(bytes)
  Storage { saved: Frozen.of(Design.from_json(contents.value)), contents, original: contents }
}

// After a save that failed, the file may hold either design or someone else's, so none counts as
// saved.
pub fn Storage.holds(self, design: Design) -> Bool { not @is_in_doubt and design == @saved.value }

// What can become of the file behind a run's back.
pub type Drift = changed | removed | unreadable

// Returns none if the file is as this run opened or last wrote it.
pub fn Storage.drift(self, path: Path) -> Drift? {
  claim never uses files except [files.read]

  {
    match plain_file.look_up(path) {
      :nothing => if @original is none { none } else { :removed }
      :file(file) => if has_one_of(file, [@original, @attempt]) { none } else { :changed }
      :other => :unreadable
    }
  } catch _ {
    :unreadable
  }
}

fn has_one_of(file: PlainFile, versions: [Frozen<List<u8>>?]) -> Bool {
  // The sizes are compared first, since a huge file might not fit in memory.
  if not versions.any(version => version?.size == file.size) { return false }
  found = file.read()
  versions.any(version => is_same(version, found))
}

pub fn Storage.save(edit self, path: Path, design: Frozen<Design>, overwrites: Bool = false) {
  claim never uses files except [io.update]
  claim if succeeds { @has_saved and @holds(design.value) and io.update returned _ }

  // After a save that fails, for whatever reason, no design counts as saved.
  claim if fails {
    every other: Design { not @holds(other) }
  }

  @is_in_doubt = true
  bytes = Frozen.of(design.value.to_json().into_bytes())
  io.update(path, wait: max_wait, found => {
    if found is some(current) {
      is_ours = is_same(@contents, current) or is_same(@attempt, current)
      if not is_ours and not overwrites { fail Conflict {} }
      @contents = Frozen.of(copy current)
    }

    @attempt = bytes
    copy bytes.value
  })

  self = Storage { saved: design, contents: bytes, original: bytes, has_saved: true }
}

// Ends a run with the design in its file, or fails. A run that has only looked leaves the file
// alone, since it may be being edited by hand.
pub fn Storage.finish(edit self, path: Path, design: Frozen<Design>) {
  spec has_work = old @has_saved or not (old self).holds(design.value)
  claim never uses files except [files.read, Storage.save]
  claim before Storage.save(_, _, _, overwrites) { has_work and not overwrites }
  claim if not has_work { succeeds }
  claim if succeeds and has_work {
    Storage.save(path: path, design: design) returned _ or any io.read(from, _) returned found {
      from == path and found == design.value.to_json().bytes
    }
  }

  if not @holds(design.value) { return @save(path, design) }
  if not @has_saved { return }
  match plain_file.look_up(path) {
    :nothing => @save(path, design)
    :file(file) if is_same(@contents, file.read()) => {}
    :file(_) | :other => fail Conflict {}
  }
}
