import clock { FakeRandom }
import system { FakeDisk }

with Fs, Disk, FileInfo, FileControl = FakeDisk.new(), Random = FakeRandom.new()

test "removing a home takes its files, and leaves the other homes" {
  homes = Homes.open("work")
  (first, second) = (homes.create(1), homes.create(2))
  for home in [first, second] { io.save("{home.path}/guestbook", "Ada") }
  homes.remove(1)
  expect not io.exists(first.path) and io.exists("{second.path}/guestbook")
}

test "a start clears what a power cut left, and nothing else" {
  for path in ["work/docent-homes/old-1/guestbook", "work/notes"] { Fs.files[path] = [] }
  _homes = Homes.open("work")
  expect io.list_names("work/docent-homes") == [] and io.exists("work/notes")
}

test "a second host can't clear the first one's homes" {
  homes = Homes.open("work")
  home = homes.create(1)
  expect Homes.open("work") fails io.Error { reason: :busy, .. }
  expect io.exists(home.path)
}

test "no other user may look in a home" {
  homes = Homes.open("work")
  expect file_details.metadata(homes.create(1).path, false)?.mode == 0o700
}
