// The folder that a run writes its files to.
import io
import ./names

pub data NotEmpty {}

NotEmpty is Shown {
  fn text(self) -> LogLine { "the output folder already has files in it" }
}

// A folder that was empty, and that no other run is writing to. A mask that was left from another
// plan would look like one more screen of this one.
pub type Output { pub readonly folder: io.Folder, _lock: io.Lock }

pub fn Output.open(path: Path) -> Output {
  folder = io.Folder.open_or_create(path)
  lock = folder.lock()
  if not folder.list_names().is_empty() { fail NotEmpty {} }
  Output { folder, _lock: lock }
}

pub fn Output.save_report(self, report: Str) { @folder.save(names.report, report) }
