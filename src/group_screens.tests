// Groups, as they're entered and shown.
import system { FakeDisk }
import ./books { Book }
import ./desks { Desk, down, left, right, shows }
import ./fixtures { cream_book, group_of, market_of, sample_book }
import ./store

with Fs, Disk, FileInfo, FileControl = FakeDisk.new()

test "all six screens' titles can be read at 80x24" {
  var desk = Desk(sample_book())
  expect shows(
    desk.press(each("", "5", "6")),
    "1 Recipes 2 Blends 3 Ingredients 4 Markets 5 Labels 6 Groups",
  )
}

// Returns what the sample, with the group Humectants, says to keys that must change nothing.
fn refusal_of(keys: Str) -> Text {
  var desk = Desk.on_file(sample_book())
  expect shows(desk.press("6aHumectants\raGlycerin\r\r"), "Glycerin 100")
  _ = desk.press(keys)
  expect store.load(".").book
    == Book { ..sample_book(), groups: [group_of("Humectants", "Glycerin 100")] }
  desk.message()
}

test "what a group can't be called, hold or be given is refused" {
  expect refusal_of("{left}aaqua\r") == "aqua can't be both a group and an ingredient or a blend."
  expect refusal_of("{left}aGuard PE\r").starts_with("Guard PE can't be both a group and")
  expect refusal_of("aGlycerol\r\r").starts_with("Humectants already has the member Glycerin.")
  expect refusal_of("aTea Complex\r\r").contains("can't be both a blend and a member")
  expect refusal_of("aHumectants\r\r").contains("can't be both a group and a member")
  expect refusal_of("aButylene Glycol\r0\r").starts_with("Type a percentage above 0")
  expect refusal_of("aButylene Glycol\r101\r").starts_with("Type a percentage above 0")
  expect refusal_of("3aHumectants\r").contains("can't be both a group and an ingredient")
  expect refusal_of("4{right}aHumectants\r5\rMoist\r\r").contains("it takes no label name")
}

fn glycols_desk(members: Str, rows: Str) -> Desk {
  Desk(Book {
    ..cream_book(),
    groups: [group_of("Glycols", members)],
    markets: [market_of("EU", rows)],
  })
}

test "a group marks unknown names and repeated members, which can still be edited" {
  var desk = glycols_desk("Water 5; Aqua 6; Glycol 100", "")
  expect shows(desk.press("6"), "Glycol 100 unknown name")
  expect shows(desk.press("{right}{down}e\r0\r"), "Aqua 60 one of 2 members")
  expect shows(desk.press("{down}ioGlycerin\r"), "Glycol 100 = Glycerin")
}

test "a market's row suggests a group, and keeps it when it's renamed" {
  var desk = glycols_desk("", "")
  expect shows(desk.press("4{right}aglyco{down}\r5\r\r\r"), "Glycols 5 group")
  expect shows(desk.press("6e\x15Diols\r4"), "Diols 5 group")
  expect shows(desk.press("{right}adiols\r6\r\r\r"), "EU already has a row for Diols.")
}

test "a group's row may keep a label name that it had, but can't take one from another" {
  var desk = glycols_desk("", "Glycols: 5: Diols; Water: free: Aqua: leave-on")
  expect shows(desk.press("4{right}e\r0\r\r\r"), "Glycols 50 Diols")
  expect shows(desk.press("{down}e\x15Glycols\r\r\r\r"), "Glycols is a group")
}

test "a line with a group's name is marked, and the labels say why there are none" {
  var desk = glycols_desk("Glycerin 100", "")
  screen = desk.press("{right}{down}e\x15Glycols\r\r")
  expect shows(screen, "! Cream") and shows(screen, "Glycols 9 can't be a group")
  expect shows(desk.press("5"), "No label for Cream. Glycols, in Cream, is a group.")
}
