import clock { FakeRandom }
import system { FakeDisk }

with Fs, Disk, FileInfo, FileControl = FakeDisk.new(), Random = FakeRandom.new()

test "removing a home takes its files, and leaves the other homes" {
  var homes = Homes.open("work")
  (first, second) = (homes.create(1), homes.create(2))
  for home in [first, second] { io.save("{home.path}/guestbook", "Ada") }
  homes.remove(1)
  expect not io.exists(first.path) and io.exists("{second.path}/guestbook")
}

test "a home with a read-only folder is removed" {
  var homes = Homes.open("work")
  home = homes.create(1)
  io.make_folders("{home.path}/saved")
  io.save("{home.path}/saved/guestbook", "Ada")
  file_details.chmod("{home.path}/saved", 0o555)
  homes.remove(1)
  expect not io.exists(home.path)
}

test "a start clears what a power cut left, and nothing else" {
  for path in ["work/docent-homes/old-1/guestbook", "work/notes"] { Fs.files[path] = [] }
  _homes = Homes.open("work")
  expect io.list_names("work/docent-homes") == [] and io.exists("work/notes")
}

test "a second host can't clear the first one's homes" {
  var homes = Homes.open("work")
  home = homes.create(1)
  expect Homes.open("work") fails io.Error { reason: :busy, .. }
  expect io.exists(home.path)
}

test "no other user may look in a home" {
  var homes = Homes.open("work")
  expect file_details.metadata(homes.create(1).path, false)?.mode == 0o700
}

type Mishap = work_removed | homes_removed | file_in_the_way | denied | full
type Mishaps = List<(Mishap, Bool)> where it.size <= 6

// Each mishap may have a copy start during it.
test "once any mishaps are over, homes can be made, and are still this host's" (mishaps: Mishaps) {
  var homes = Homes.open("work")
  for serial, (mishap, has_start) in mishaps {
    match mishap {
      :work_removed => io.remove_tree("work")
      :homes_removed => io.remove_tree("work/docent-homes")
      :file_in_the_way => {
        io.remove_tree("work")
        io.save("work", "")
      }
      :denied => Fs.denied = ["work/docent-homes"]
      :full => Fs.free_bytes = 0
    }

    if has_start {
      _ = homes.create(serial) catch _ {}
    }

    Fs.denied = []
    Fs.free_bytes = 1 << 30
    if mishap is :file_in_the_way { io.remove("work") }
  }

  home = homes.create(mishaps.size)
  expect home.absolute_path == io.real_path(home.path)
  expect file_details.metadata("work/docent-homes", false)?.mode == 0o700
  expect Homes.open("work") fails io.Error { reason: :busy, .. }
  homes.remove(mishaps.size)
  expect not io.exists(home.path)
}

// The owner's three bits of a mode, and the others.
data Mode { owner: OctalDigit, is_sticky: Bool, others: OctalDigit }
type OctalDigit = Int where 0 <= it <= 7

fn Mode.bits(self) -> Int {
  (if @is_sticky { 0o1000 } else { 0 }) + @owner * 0o100 + @others * 0o11
}

type Item = folder(Mode) | file(Mode) | link_to_folder | link_to_file | link_to_home | hard_link

// Each item goes in the newest folder, or in the one that's that many before it.
type Items = List<(Item, u8)> where it.size <= 12

fn fill(home: Home, home_mode: Mode, items: Items, other_home: Home) {
  var folders: List<(Path, Mode)> = [(home.path, home_mode)]
  for index, (item, back) in items {
    path: Path = "{folders[folders.size - 1 - back % folders.size].0}/{index}"
    match item {
      :folder(mode) => {
        io.make_folders(path)
        folders.push((path, mode))
      }
      :file(mode) => {
        io.save(path, "Ada")
        file_details.chmod(path, mode.bits())
      }
      :link_to_folder => file_details.make_symlink("/here/outside", path)
      :link_to_file => file_details.make_symlink("/here/outside/inner/artwork", path)
      :link_to_home => file_details.make_symlink(system.any_path(other_home.absolute_path), path)
      :hard_link => file_details.make_hard_link("outside/inner/artwork", path)
    }
  }

  for (path, mode) in reverse folders { file_details.chmod(path, mode.bits()) }
}

fn mode_of(path: Path) -> Int? { file_details.metadata(path, false)?.mode }

fn make_outside() {
  Fs.files["outside/inner/artwork"] = copy "salt".bytes
  file_details.chmod("outside/inner/artwork", 0o444)
  file_details.chmod("outside/inner", 0o555)
  file_details.chmod("outside", 0o555)
}

fn is_outside_unchanged() -> Bool {
  mode_of("outside") == 0o555
    and mode_of("outside/inner") == 0o555
    and mode_of("outside/inner/artwork") == 0o444
    and io.read_text("outside/inner/artwork") == "salt"
}

test "a home goes whatever is in it, and nothing outside it changes" (mode: Mode, items: Items) {
  make_outside()
  var homes = Homes.open("work")
  (home, other) = (homes.create(1), homes.create(2))
  file_details.chmod(other.path, 0o500)
  fill(home, mode, items, other)

  homes.remove(1)
  expect not io.exists(home.path) and Log.line never called
  expect is_outside_unchanged() and mode_of(other.path) == 0o500
}

fn leave_homes(mode: Mode, items: Items) {
  var homes = Homes.open("work")
  fill(homes.create(1), mode, items, homes.create(2))
}

test "so do the homes that an earlier run left" (mode: Mode, items: Items) {
  make_outside()
  leave_homes(mode, items)

  _homes = Homes.open("work")
  expect io.list_names("work/docent-homes") == [] and Log.line never called
  expect is_outside_unchanged()
}

test "a folder that's mounted in a home is left as it is, and the rest goes" {
  var homes = Homes.open("work")
  home = homes.create(1)
  mounted = "{home.path}/mounted"
  Fs.files["{mounted}/inner/artwork"] = []
  Fs.files["{home.path}/saved/guestbook"] = []
  Fs.mount(mounted)
  mode = each(0o555, 0o000)
  for name in ["mounted/inner", "saved"] { file_details.chmod(inside(home, name), 0o555) }
  file_details.chmod(inside(home, "mounted"), mode)

  homes.remove(1)
  expect io.list_names(home.path) == ["mounted"] and Log.line.calls.size == 1
  expect mode_of(inside(home, "mounted")) == mode
  file_details.chmod(inside(home, "mounted"), 0o555)
  expect mode_of(inside(home, "mounted/inner")) == 0o555 and Fs.files.has("{mounted}/inner/artwork")
}

// The fake disk has no such mounts, so this gives the answer that Linux would.
test "a mount from the home's own disk isn't unlocked either" {
  var homes = Homes.open("work")
  home = homes.create(1)
  Fs.files["{home.path}/mounted/inner/artwork"] = []
  for name in ["mounted/inner", "mounted"] { file_details.chmod(inside(home, name), 0o555) }

  FileControl.remove_folder_in.answer_next(:failed(:busy))
  unlock_folders(home.path)
  for name in ["mounted/inner", "mounted"] { expect mode_of(inside(home, name)) == 0o555 }
}

fn inside(home: Home, names: Str) -> Path { home.path.inside(names) else panic("it's below") }

test "a link in a home's place is removed if it can be, and what it leads to doesn't change" {
  make_outside()
  var homes = Homes.open("work")
  home = homes.create(1)
  io.remove(home.path)
  if each(true, false) {
    file_details.make_symlink("/here/outside", home.path)
  } else {
    file_details.make_hard_link("outside/inner/artwork", home.path)
  }

  can_remove = each(true, false)
  if not can_remove { file_details.chmod("work/docent-homes", 0o500) }
  homes.remove(1)
  expect io.list_names("work/docent-homes").is_empty() == can_remove and is_outside_unchanged()
}

test "a home that can't be removed is logged, and the next has another name" {
  var homes = Homes.open("work")
  home = homes.create(1)
  Fs.files["{home.path}/guestbook"] = []
  Fs.denied = ["{home.path}/guestbook"]
  homes.remove(1)
  expect Log.line.calls.size == 1 and io.exists(home.path)
  expect io.list_names(homes.create(2).path) == []
}
