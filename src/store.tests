import sim
import system { FakeDisk }
import ./fixtures { cream_book }

with Fs, Disk, FileInfo, FileControl = FakeDisk.new()

test "a crash or a failing disk leaves the old workbook or the new one" {
  (before, after) = (cream_book(), Book { ..cream_book(), markets: [] })
  save(".", before)
  is_accepted = simulate(() => sim.with_crashes(() => {
    save(".", after) catch _ { return false }
    true
  }))

  Disk.restart(Sim.below(9))
  found = load(".").book
  expect found == after or (found == before and not is_accepted)
}
