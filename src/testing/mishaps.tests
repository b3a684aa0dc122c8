// What may happen to the files of a run on tree.json, between the coordinator's keys.
import ../main
import ./typing { Action }

with main

pub type Mishap =
  | nothing
  | tree_edited
  | tree_emptied
  | tree_removed
  | tree_put_back
  | disk_filled
  | disk_freed
  | copy_edited
  | copy_removed
  | next_name_taken

// Each mishap comes just before its action.
pub type Mishaps = List<(Mishap, Action)> where it.size <= 8

// What a test knows of the files. `own_tree` is the tree's file as the program read or wrote it,
// and `copy_name` is the spare copy that's still the program's own.
pub data Outside { own_tree: List<u8>?, copy_name: Text? = none }

pub fn Outside.new() -> Outside { Outside { own_tree: tree_bytes() } }

pub fn Outside.has_changed_tree(self) -> Bool { tree_bytes() != @own_tree }

pub fn Outside.cause(edit self, mishap: Mishap) {
  match mishap {
    :nothing => {}
    :tree_edited => put_tree(concat([tree_bytes() else [], "\n"]))
    :tree_emptied => put_tree([])
    :tree_removed => put_tree(none)
    :tree_put_back => put_tree(@own_tree)
    :disk_filled => Fs.free_bytes = 0
    :disk_freed => Fs.free_bytes = 1_000_000
    :copy_edited => if @copy_name.take() is some(name) {
      Fs.files[name] = concat([Fs.files[name], "\n"])
    }
    :copy_removed => if @copy_name.take() is some(name) { _ = Fs.files.swap_remove(name) }
    :next_name_taken => Fs.files[first_free_name()] = []
  }
}

pub fn tree_bytes() -> List<u8>? { Fs.files.get("tree.json") }

fn put_tree(bytes: List<u8>?) {
  if bytes is some(held) {
    Fs.files["tree.json"] = held
  } else {
    _ = Fs.files.swap_remove("tree.json")
  }
}

// The name that a new spare copy should take.
pub fn first_free_name() -> Text {
  names = List.filled_by(20, at => "tree.json.unsaved{if at == 0 { "" } else { "-{at + 1}" }}")
  names.first_where(name => not Fs.files.has(name)) else panic("there are too many copies")
}
