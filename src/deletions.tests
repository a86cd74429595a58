// Deleting an ingredient or one of its names, and the members and rows that go by them.
import io
import system { FakeDisk }
import ./desks { Desk, down, end, left, right, shows }
import ./fixtures { parabens_book }

with Fs, Disk, FileInfo, FileControl = FakeDisk.new()

test "an ingredient can't be deleted until no member and no row goes by any of its names" {
  var desk = Desk(parabens_book())
  expect shows(desk.press("6{right}aNipagin\r\r5"), "✗ EU")
  saved = io.read_text("./workbook.json")
  expect shows(
    desk.press("3dy"),
    "Methylparaben can't be deleted while it is a member of Parabens and has a row in EU, US.",
  )
  expect io.read_text("./workbook.json") == saved

  _ = desk.press("4{right}{down}dy{left}{down}{right}{down}dy3dy")
  expect desk.message() == "Methylparaben can't be deleted while it is a member of Parabens."
  expect shows(desk.press("6{right}{end}dy3dy1"), "Methylparaben 0.6 unknown name")
}
