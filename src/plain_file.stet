// Looks at what's at a path before reading it, since reading a pipe or a device might never end.
import io
import system

// A file that's safe to read, with the size that it had when it was found.
pub type PlainFile { path: Path, pub readonly size: Int }

// `other` is a folder, a pipe or a device.
pub type Found = nothing | file(PlainFile) | other

pub fn look_up(path: Path) -> Found {
  stat = io.stat(path) else return :nothing
  if stat.kind is :file { :file(PlainFile { path, size: stat.size }) } else { :other }
}

pub fn PlainFile.read(self, max_bytes: Int = system.no_limit) -> List<u8> {
  io.read(@path, max_bytes)
}
