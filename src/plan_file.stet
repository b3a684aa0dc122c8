// The file that the plan is kept in, and the spare copy that takes it when that can't be saved.
import file_changes
import io
import system
import ./saved
import ./tree { Plan }

pub type PlanFile {
  pub readonly path: Path,
  // What the file held when it was last read or written, or none if it was missing.
  contents: List<u8>?,
  // What the last save tried to write. One that failed late may have been written anyway.
  attempted: List<u8>?,
}

// A file that's missing is an empty plan, and isn't made until there's something to save.
pub fn open(path: Path) -> (PlanFile, Plan) {
  // There's no PlanFile, and so no save, for a file that couldn't be read as a plan.
  claim if succeeds {
    (file, opened) = result
    file.path == path
      and file.attempted == file.contents
      and (any file_changes.snapshot(source, _) returned seen {
        source == path and seen.bytes == file.contents
      })
      and if file.contents is some(bytes) {
        saved.decode(bytes) == opened
      } else {
        opened.head is none
      }
  }

  contents = file_changes.snapshot(path).bytes
  plan = if contents is some(bytes) { saved.decode(bytes) } else { Plan {} }
  (PlanFile { path, contents, attempted: contents }, plan)
}

// Fails with `changed` if someone else has written the file since it was opened.
pub fn PlanFile.save(edit self, plan: Plan) {
  // It only replaces what it read at the start, or wrote itself.
  claim never uses files except [files.read, file_changes.Snapshot.replace_if_unchanged]
  claim before file_changes.Snapshot.replace_if_unchanged(seen, target, written) {
    target == old @path and (old self).is_ours(seen.bytes) and written == saved.encode(plan).bytes
  }

  claim every held in [@contents, @attempted] {
    (old self).is_ours(held) or held == saved.encode(plan).bytes
  }

  claim if succeeds {
    (file_changes.Snapshot.replace_if_unchanged returned _)
      and @contents == saved.encode(plan).bytes
      and @attempted == @contents
  }

  current = file_changes.snapshot(@path)
  if current.bytes != @contents and current.bytes != @attempted { fail io.error(@path, :changed) }

  bytes = saved.encode(plan).into_bytes()
  (@contents, @attempted) = (current.bytes, bytes)
  current.replace_if_unchanged(@path, bytes)
  @contents = bytes
}

// False if someone else has changed or removed the file, or it can no longer be read.
pub fn PlanFile.is_unchanged(self) -> Bool {
  claim if result {
    any file_changes.snapshot(source, _) returned seen { source == @path and @is_ours(seen.bytes) }
  }

  {
    // Reading a pipe would wait for ever.
    if io.stat(@path) is some(stat) and stat.kind is not :file { return false }
    held = file_changes.snapshot(@path).bytes
    held == @contents or held == @attempted
  } catch _ {
    false
  }
}

spec fn PlanFile.is_ours(self, bytes: [u8]?) -> Bool { bytes == @contents or bytes == @attempted }

// `current` is the latest copy that this run has made.
pub type Spare { tree_path: Path, current: PlanFile? = none }

pub fn Spare.new(file: PlanFile) -> Spare { Spare { tree_path: file.path } }

// Returns the path of the copy that now holds the plan.
pub fn Spare.save(edit self, plan: Plan) -> Path {
  // It only replaces its own copy. Any other file that it writes has to be missing.
  claim before PlanFile.save(file, _) {
    file == old @current or (file.contents is none and file.attempted is none)
  }

  claim if succeeds {
    any PlanFile.save(file, written) returned _ { file.path == result and written == plan }
  }

  if edit @current is some(file) {
    {
      file.save(plan)
      return file.path
    } catch io.Error { reason: :changed | :denied | :is_folder | :not_file, .. } {}
  }

  var number = 0
  loop {
    number += 1
    path = spare_path(@tree_path, number)
    if io.exists(path) { continue }

    var file = PlanFile { path, contents: none, attempted: none }
    file.save(plan) catch e {
      // Another program took the name first.
      if e.reason is :changed { continue }

      // A save that failed late has made the file all the same.
      if io.exists(path) { @current = file }
      fail e
    }

    @current = file
    return path
  }
}

fn spare_path(tree_path: Path, number: Int) -> Path {
  if number == 1 { "{tree_path}.unsaved" } else { "{tree_path}.unsaved-{number}" }
}

// The spare copies in `folder`, which is the tree's, in order of number. Only their names count.
pub fn spare_copies(tree_path: Path, folder: Path) -> List<Path> {
  tree_name = system.decode_file_name((tree_path.name() else return []).bytes)
  names = io.list_names(folder) catch io.Error { reason: :missing | :not_folder, .. } { return [] }
  numbers = names.filter_map(name => spare_number(try name.strip_prefix(tree_name)))
  numbers.sorted().map(number => spare_path(tree_path, number))
}

// The number that `spare_path` gives this ending, if there is one.
fn spare_number(ending: Str) -> Int? {
  if ending == ".unsaved" { return 1 }
  number = try (try ending.strip_prefix(".unsaved-")).to_int()
  if number > 1 and ending == ".unsaved-{number}" { number } else { none }
}
