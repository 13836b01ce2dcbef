// The file that an export goes in.
import io
import json
import system
import ./design { Design }
import ./export
import ./plain_file
import ./storage { max_wait }

// Something is in the export's way.
pub data NotAnExport { name: Text }

pub NotAnExport is Shown {
  fn text(self) -> LogLine { "{system.unquoted_line(@name)} isn't an earlier export." }
}

// Whether this is a JSON object whose only field is `tables`, a list.
fn is_export(contents: [u8]) -> Bool {
  document = json.parse(contents) catch _ { return false }
  document.deny_unknown_names(["tables"]) catch _ { return false }
  document.at("tables").as_list() is not none
}

fn may_replace(contents: [u8]) -> Bool { contents.is_empty() or is_export(contents) }

// Fails if an export couldn't replace what's there now.
pub fn check(path: Path) {
  claim never uses files except [files.read]

  match plain_file.look_up(path) {
    :nothing => {}
    :file(file) if may_replace(file.read(json.max_size)) => {}
    :file(_) | :other => fail NotAnExport { name: path.display() }
  }
}

pub fn save(path: Path, design: Design) {
  claim never uses files except [files.read, io.update]
  claim io.update.calls.size <= 1
  claim before io.update(written, _, _, _) { written == path }

  check(path)
  bytes = export.to_json(design).into_bytes()

  // Working out the tables can take seconds, so the file is judged again as it's replaced.
  io.update(path, wait: max_wait, found => {
    claim succeeds == (found is not some(contents) or contents.is_empty() or is_export(contents))

    if found is some(contents) and not may_replace(contents) {
      fail NotAnExport { name: path.display() }
    }

    copy bytes
  })
}
