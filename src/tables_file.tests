import file_details
import system { FakeDisk }

with Fs, Disk, FileInfo, FileControl = FakeDisk.new()

test "a folder, a pipe or a device isn't an empty file" {
  io.make_folders("folder")
  file_details.make_pipe("pipe", 0o600)
  expect save("folder", Design {}) fails NotAnExport { name: "folder" }
  expect save("pipe", Design {}) fails NotAnExport { name: "pipe" }
  expect save("/dev/null", Design {}) fails NotAnExport { name: "/dev/null" }
}
