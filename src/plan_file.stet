// A file that the plan is kept in. Saving it never overwrites someone else's change.
import file_changes
import io
import ./saved
import ./tree { Plan }

pub type PlanFile {
  pub readonly path: Path,
  // What the file held when it was last read or written, or none if it was missing.
  pub readonly contents: List<u8>?,
  // What the last save tried to write. One that failed late may have been written anyway.
  pub readonly attempted: List<u8>?,
}

// A file that's missing is an empty plan, and isn't made until there's something to save.
pub fn open(path: Path) -> (PlanFile, Plan) {
  // There's no PlanFile, and so no save, for a file that couldn't be read as a plan.
  claim if succeeds {
    (file, opened) = result
    file.path == path
      and file.attempted == file.contents
      and (any file_changes.snapshot(source, _) returned seen {
        source == path and seen.bytes == file.contents
      })
      and if file.contents is some(bytes) {
        saved.decode(bytes) == opened
      } else {
        opened.head is none
      }
  }

  contents = file_changes.snapshot(path).bytes
  plan = if contents is some(bytes) { saved.decode(bytes) } else { Plan {} }
  (PlanFile { path, contents, attempted: contents }, plan)
}

// A file that isn't there yet. Saving it fails if anything has taken the name.
pub fn PlanFile.missing(path: Path) -> PlanFile {
  PlanFile { path, contents: none, attempted: none }
}

// Fails with `changed` if someone else has written the file since it was opened.
pub fn PlanFile.save(edit self, plan: Plan) {
  // It only replaces what it read at the start, or wrote itself.
  claim never uses files except [files.read, file_changes.Snapshot.replace_if_unchanged]
  claim before file_changes.Snapshot.replace_if_unchanged(seen, target, written) {
    target == old @path and (old self).is_ours(seen.bytes) and written == saved.encode(plan).bytes
  }

  claim every held in [@contents, @attempted] {
    (old self).is_ours(held) or held == saved.encode(plan).bytes
  }

  claim if succeeds {
    (file_changes.Snapshot.replace_if_unchanged returned _)
      and @contents == saved.encode(plan).bytes
      and @attempted == @contents
  }

  current = file_changes.snapshot(@path)
  if current.bytes != @contents and current.bytes != @attempted { fail io.error(@path, :changed) }

  bytes = saved.encode(plan).into_bytes()
  (@contents, @attempted) = (current.bytes, bytes)
  current.replace_if_unchanged(@path, bytes)
  @contents = bytes
}

// False if someone else has changed or removed the file, or it can no longer be read.
pub fn PlanFile.is_unchanged(self) -> Bool {
  claim if result {
    any file_changes.snapshot(source, _) returned seen { source == @path and @is_ours(seen.bytes) }
  }

  {
    // Reading a pipe would wait for ever.
    if io.stat(@path) is some(stat) and stat.kind is not :file { return false }
    held = file_changes.snapshot(@path).bytes
    held == @contents or held == @attempted
  } catch _ {
    false
  }
}

spec fn PlanFile.is_ours(self, bytes: [u8]?) -> Bool { bytes == @contents or bytes == @attempted }
