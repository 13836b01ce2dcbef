// All that a run keeps: the interface, which uses no files, and the files that go with it.
import ./app { App }
import ./storage { Storage }

pub data Editor { app: App, storage: Storage, design_path: Path, tables_path: Path }

pub fn Editor.is_saved(self) -> Bool { @storage.holds(@app.design()) }
