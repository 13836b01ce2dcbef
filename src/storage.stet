// The design's file.
import io
import ./design { Design }
import ./plain_file { PlainFile }

// How long a save waits for another run's, while the screen is frozen.
pub const max_wait = 2s

type Contents = Frozen<List<u8>>

// The design and the file's bytes, as they were when it was opened or last saved.
pub type Storage {
  pub readonly saved: Frozen<Design>,
  contents: Contents?,  // none if there was no file
  stage: Stage,
}
  claim if @stage is :saved { is_same(@contents, @saved.value.to_json().bytes) }

type Stage =
  | opened           // This run hasn't tried to save.
  | saved            // Its last save succeeded.
  | in_doubt(Doubt)  // Its last save failed, or met another program's change.

// Saves that fail may have left either of these in the file, so the next one may replace either.
data Doubt {
  replaced: Contents?,  // what they last set out to replace, which after W may be someone else's
  written: Contents?,   // what they last wrote, if any got that far
}

fn is_same(known: Contents?, found: [u8]) -> Bool { known is some(bytes) and bytes.value == found }

// Until a save fails, the file is only known to have had `contents`.
fn Storage.doubt(self) -> Doubt {
  if @stage is :in_doubt(doubt) { doubt } else { Doubt { replaced: @contents, written: none } }
}

// Someone else has saved the file, and saving now would lose their work.
pub data Conflict {}

pub Conflict is Shown {
  fn text(self) -> LogLine { "another program has changed the file" }
}

// A file that doesn't exist yet is an empty design.
pub fn open(path: Path) -> Storage {
  bytes = io.read(path) catch io.Error { reason: :missing, .. } {
    return Storage { saved: Frozen.of(Design {}), contents: none, stage: :opened }
  }

  contents = Frozen.of(bytes)
  Storage { saved: Frozen.of(Design.from_json(contents.value)), contents, stage: :opened }
}

// After a save that failed, the file may hold either design or someone else's, so none counts as
// saved.
pub fn Storage.holds(self, design: Design) -> Bool {
  @stage is not :in_doubt(_) and design == @saved.value
}

// What can become of the file behind a run's back.
pub type Drift = changed | removed | unreadable

// Returns none if the file is as this run opened or last wrote it.
pub fn Storage.drift(self, path: Path) -> Drift? {
  claim never uses files except [files.read]

  {
    match plain_file.look_up(path) {
      :nothing => if @contents is none { none } else { :removed }
      :file(file) => if has_one_of(file, [@contents, @doubt().written]) { none } else { :changed }
      :other => :unreadable
    }
  } catch _ {
    :unreadable
  }
}

fn has_one_of(file: PlainFile, versions: [Contents?]) -> Bool {
  // The sizes are compared first, since a huge file might not fit in memory.
  if not versions.any(version => version?.size == file.size) { return false }
  found = file.read()
  versions.any(version => is_same(version, found))
}

pub fn Storage.save(edit self, path: Path, design: Frozen<Design>, overwrites: Bool = false) {
  claim never uses files except [io.update]
  claim if succeeds {
    @stage is :saved and @holds(design.value) and io.update returned _
  }

  // After a save that fails, for whatever reason, no design counts as saved.
  claim if fails {
    every other: Design { not @holds(other) }
  }

  var doubt = @doubt()
  bytes = Frozen.of(design.value.to_json().into_bytes())
  io.update(path, wait: max_wait, found => {
    if found is some(current) {
      is_ours = is_same(doubt.replaced, current) or is_same(doubt.written, current)
      if not is_ours and not overwrites { fail Conflict {} }
      doubt.replaced = Frozen.of(copy current)
    }

    doubt.written = bytes
    copy bytes.value
  }) catch e {
    @stage = :in_doubt(doubt)
    fail e
  }

  self = Storage { saved: design, contents: bytes, stage: :saved }
}

// Ends a run with the design in its file, or fails. A run that has only looked leaves the file
// alone, since it may be being edited by hand.
pub fn Storage.finish(edit self, path: Path, design: Frozen<Design>) {
  spec has_work = (old self).stage is :saved or not (old self).holds(design.value)
  claim never uses files except [files.read, Storage.save]
  claim before Storage.save(_, _, _, overwrites) { has_work and not overwrites }
  claim if not has_work { succeeds }
  claim if succeeds and has_work {
    Storage.save(path: path, design: design) returned _ or any io.read(from, _) returned found {
      from == path and found == design.value.to_json().bytes
    }
  }

  if not @holds(design.value) { return @save(path, design) }
  if @stage is :opened { return }
  match plain_file.look_up(path) {
    :nothing => @save(path, design)
    :file(file) if is_same(@contents, file.read()) => {}
    :file(_) | :other => fail Conflict {}
  }
}
