import clock { FakeRandom }
import system { FakeDisk }

with Fs, Disk, FileInfo, FileControl = FakeDisk.new(), Random = FakeRandom.new()

test "removing a home takes its files, and leaves the other homes" {
  var homes = Homes.open("work")
  (first, second) = (homes.create(1), homes.create(2))
  for home in [first, second] { io.save("{home.path}/guestbook", "Ada") }
  homes.remove(1)
  expect not io.exists(first.path) and io.exists("{second.path}/guestbook")
}

test "a home with a read-only folder is removed" {
  var homes = Homes.open("work")
  home = homes.create(1)
  io.make_folders("{home.path}/saved")
  io.save("{home.path}/saved/guestbook", "Ada")
  file_details.chmod("{home.path}/saved", 0o555)
  homes.remove(1)
  expect not io.exists(home.path)
}

test "a start clears what a power cut left, and nothing else" {
  for path in ["work/docent-homes/old-1/guestbook", "work/notes"] { Fs.files[path] = [] }
  _homes = Homes.open("work")
  expect io.list_names("work/docent-homes") == [] and io.exists("work/notes")
}

test "a second host can't clear the first one's homes" {
  var homes = Homes.open("work")
  home = homes.create(1)
  expect Homes.open("work") fails io.Error { reason: :busy, .. }
  expect io.exists(home.path)
}

test "no other user may look in a home" {
  var homes = Homes.open("work")
  expect file_details.metadata(homes.create(1).path, false)?.mode == 0o700
}

type Mishap = work_removed | homes_removed | file_in_the_way | denied | full
type Mishaps = List<(Mishap, Bool)> where it.size <= 6

// Each mishap may have a copy start during it.
test "once any mishaps are over, homes can be made, and are still this host's" (mishaps: Mishaps) {
  var homes = Homes.open("work")
  for serial, (mishap, has_start) in mishaps {
    match mishap {
      :work_removed => io.remove_tree("work")
      :homes_removed => io.remove_tree("work/docent-homes")
      :file_in_the_way => {
        io.remove_tree("work")
        io.save("work", "")
      }
      :denied => Fs.denied = ["work/docent-homes"]
      :full => Fs.free_bytes = 0
    }

    if has_start {
      _ = homes.create(serial) catch _ {}
    }

    Fs.denied = []
    Fs.free_bytes = 1 << 30
    if mishap is :file_in_the_way { io.remove("work") }
  }

  home = homes.create(mishaps.size)
  expect home.absolute_path == io.real_path(home.path)
  expect file_details.metadata("work/docent-homes", false)?.mode == 0o700
  expect Homes.open("work") fails io.Error { reason: :busy, .. }
  homes.remove(mishaps.size)
  expect not io.exists(home.path)
}
