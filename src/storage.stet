// The design's file.
import io
import ./design { Design }

// A file that doesn't exist yet is an empty design.
pub fn load(path: Path) -> Design {
  bytes = io.read(path) catch io.Error { reason: :missing, .. } { return Design {} }
  Design.from_json(bytes)
}
