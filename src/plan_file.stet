// The file that the plan is kept in.
import file_changes
import io
import ./saved
import ./tree { Plan }

pub type PlanFile {
  pub readonly path: Path,
  // What the file held when it was last read or written, or none if it was missing.
  contents: List<u8>?,
  // What the last save tried to write. One that failed late may have been written anyway.
  attempted: List<u8>?,
}

// A file that's missing is an empty plan, and isn't made until there's something to save.
pub fn open(path: Path) -> (PlanFile, Plan) {
  contents = file_changes.snapshot(path).bytes
  plan = if contents is some(bytes) { saved.decode(bytes) } else { Plan {} }
  (PlanFile { path, contents, attempted: contents }, plan)
}

// Fails with `changed` if someone else has written the file since it was opened.
pub fn PlanFile.save(edit self, plan: Plan) {
  current = file_changes.snapshot(@path)
  if current.bytes != @contents and current.bytes != @attempted { fail io.error(@path, :changed) }

  bytes = saved.encode(plan).into_bytes()
  (@contents, @attempted) = (current.bytes, bytes)
  current.replace_if_unchanged(@path, bytes)
  @contents = bytes
}
