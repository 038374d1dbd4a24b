// Each copy of an exhibit gets an empty folder as its home, so that what it saves for one visitor
// isn't there for the next.
import file_details
import file_trees
import io
import unix { FileControl }

const owner_only = 0o700

pub type Homes {
  root: Path,
  absolute_root: Text,
  // Begins each name, so that a home that an earlier run couldn't remove is never in the way.
  run_id: Int,
  _lock: io.Lock,
}

// Removes the homes that a kill or a power cut left behind. Fails with `:busy` if another host is
// using the folder.
pub fn Homes.open(work_folder: Path) -> Homes {
  root: Path = "{work_folder}/docent-homes"
  lock = make_and_lock(root)
  homes = Homes {
    root,
    absolute_root: io.real_path(root),
    run_id: Random.below(1 << 32),
    _lock: lock,
  }

  homes.remove_all()
  homes
}

fn make_and_lock(root: Path) -> io.Lock {
  io.make_private_folders(root)
  io.lock("{root}/", 0s)
}

pub data Home { path: Path, absolute_path: Text }

pub fn Homes.create(edit self, serial: Int) -> Home {
  // A job that cleans up temporary files may have removed the folder.
  if not io.exists(@root) { @_lock = make_and_lock(@root) }

  name = @name_of(serial)
  path: Path = "{@root}/{name}"
  file_details.make_folder(path, owner_only, durable: false)
  Home { path, absolute_path: "{@absolute_root}/{name}" }
}

pub fn Homes.remove(self, serial: Int) { remove_home("{@root}/{@name_of(serial)}") }

pub fn Homes.remove_all(self) {
  for name in io.list_names(@root) { remove_home("{@root}/{name}") }
}

fn Homes.name_of(self, serial: Int) -> Text { "{@run_id.hex(8)}-{serial}" }

// No home is used twice, so one that can't be removed needn't close the gallery.
fn remove_home(path: Path) {
  io.remove_tree(path, durable: false) catch _ {
    // If a folder stays locked, the second removal takes what it can and reports the rest.
    unlock_folders(path) catch _ {}
    io.remove_tree(path, durable: false) catch e { Log.line("couldn't remove a copy's home: {e}") }
  }
}

// Gives Docent's user every permission on a home and the folders in it. A file needs none to be
// removed, and has to keep its mode, since it may be a hard link to one outside.
fn unlock_folders(home: Path) {
  top = file_details.metadata(home, false) else return
  if top.kind != :folder { return }

  file_details.chmod(home, owner_only)
  file_trees.walk_to_edit(home, entry => {
    if entry.depth == 0 { return :enter }
    if entry.event is not :found(:folder) { return :skip }

    // What's mounted in a home belongs outside it. A mount from the home's own disk has the same
    // device, but Linux says that it's busy, where it says that a plain folder isn't empty.
    if file_trees.metadata_of(entry)?.device != top.device { return :skip }
    removal = FileControl.remove_folder_in(entry.folder, entry.name)
    if removal is not :failed(:not_empty) { return :skip }

    // Another user's folder can't be changed, but what's in it may still be removable.
    _ = FileControl.chmod_in(entry.folder, entry.name, owner_only)
    :enter
  })
}
