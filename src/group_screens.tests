// Groups, as they're entered and shown.
import io
import system { FakeDisk }
import ./books { Book }
import ./desks { Desk, shows, workbook_file }
import ./fixtures { blend_of, book_of, cream_book, group_of, market_of, sample_book }
import ./keyboard {
  clear, down, end, enter, left, limit_box, line_box, member_box, recipe_box, right, row_box,
}
import ./store

with Fs, Disk, FileInfo, FileControl = FakeDisk.new()

// Returns what the sample, with the group Humectants, says to keys that must change nothing.
fn refusal_of(keys: Str) -> Text {
  var desk = Desk.on_file(sample_book())
  expect shows(desk.press("6aHumectants{enter}a" + member_box(name: "Glycerin")), "Glycerin 100")
  _ = desk.press(keys)
  expect store.load(".").book
    == Book { ..sample_book(), groups: [group_of("Humectants", "Glycerin 100")] }
  desk.message()
}

test "what a group can't be called, hold or be given is refused" {
  expect refusal_of("{left}aaqua{enter}")
    == "aqua can't be both a group and an ingredient or a blend."
  expect refusal_of("{left}aGuard PE{enter}").starts_with("Guard PE can't be both a group and")
  expect refusal_of("a" + member_box(name: "Glycerol"))
    .starts_with("Humectants already has the member Glycerin.")
  expect refusal_of("a" + member_box(name: "Tea Complex"))
    .contains("can't be both a blend and a member")
  expect refusal_of("a" + member_box(name: "Humectants"))
    .contains("can't be both a group and a member")
  expect refusal_of("a" + member_box(name: "Butylene Glycol", counts_as: "0"))
    .starts_with("Type a percentage above 0")
  expect refusal_of("a" + member_box(name: "Butylene Glycol", counts_as: "101"))
    .starts_with("Type a percentage above 0")
  expect refusal_of("3aHumectants{enter}").contains("can't be both a group and an ingredient")
  expect refusal_of("4{right}a" + row_box(name: "Humectants", limit: "5", label_name: "Moist"))
    .contains("it takes no label name")
}

fn glycols_desk(members: Str, rows: Str) -> Desk {
  Desk(Book {
    ..cream_book(),
    groups: [group_of("Glycols", members)],
    markets: [market_of("EU", rows)],
  })
}

test "a group marks unknown names and repeated members, which can still be edited" {
  var desk = glycols_desk("Water 5; Aqua 6; Glycol 100", "")
  expect shows(desk.press("6"), "Glycol 100 unknown name")
  expect shows(
    desk.press("{right}{down}e" + member_box(counts_as: "0")),
    "Aqua 60 one of 2 members",
  )
  expect shows(desk.press("{down}ioGlycerin{enter}"), "Glycol 100 = Glycerin")
}

test "a market's row suggests a group, and keeps it when it's renamed" {
  var desk = glycols_desk("", "")
  expect shows(
    desk.press("4{right}a" + row_box(name: "glyco{down}", limit: "5")),
    "Glycols 5 group",
  )
  expect shows(desk.press("6e{clear}Diols{enter}4"), "Diols 5 group")
  expect shows(
    desk.press("{right}a" + row_box(name: "diols", limit: "6")),
    "EU already has a row for Diols.",
  )
}

test "a group's row may keep a label name that it had, but can't take one from another" {
  var desk = glycols_desk("", "Glycols: 5: Diols; Water: free: Aqua: leave-on")
  expect shows(desk.press("4{right}e" + row_box(limit: "0")), "Glycols 50 Diols")
  expect shows(desk.press("{down}e" + row_box(name: "{clear}Glycols")), "Glycols is a group")
}

test "a line with a group's name is marked, and the labels say why there are none" {
  var desk = glycols_desk("Glycerin 100", "")
  screen = desk.press("{right}{down}e" + line_box(name: "{clear}Glycols"))
  expect shows(screen, "! Cream") and shows(screen, "Glycols 9 can't be a group")
  expect shows(desk.press("5"), "No label for Cream. Glycols, in Cream, is a group.")
}

// As the form saved it before it had groups or kinds.
const older_workbook: [u8] = embed "../test/before_groups.json"

test "three parabens that each pass are over together, once they're a group" {
  io.save(workbook_file, older_workbook)
  var desk = Desk(store.load(".").book)
  expect shows(desk.press("5"), "✓ EU")
  screen = desk.press(
    "6aParabens{enter}a"
      + member_box(name: "Methylparaben")
      + "a"
      + member_box(name: "Ethylparaben")
      + "a"
      + member_box(name: "Propylparaben")
      + "5"
  )
  desk = Desk(store.load(".").book)
  restarted = desk.press("5")
  for text in [
    "✗ EU",
    "DO NOT USE: 1 over the limit │",
    "│Water, Methylparaben, Ethylparaben, Propylparaben │",
    "2 Methylparaben 0.4 ok, max 0.4% 3 Ethylparaben 0.4 ok, max 0.4%",
    "4 Propylparaben 0.4 ok, max 0.4% Parabens 1.2 OVER 0.8%",
    "Parabens reaches 1.2%, which is 0.4 over its limit of 0.8%",
    "0.4% Propylparaben, added directly",
  ] {
    expect shows(screen, text) and shows(restarted, text)
  }

  expect shows(desk.press("v"), "│ Parabens 1.2 OVER 0.8%")
}

// Each of the ingredients is free in EU, which has these rows too.
fn all_free_book(recipe: Str, ingredients: Str, rows: Str) -> Book {
  book = book_of(recipe, ingredients)
  free = book.ingredients.map(ingredient => "{ingredient.name}: free").join(";")
  Book { ..book, markets: [market_of("EU", "{free}; {rows}")] }
}

test "a group is added up and traced through blends, with each amount as it counts" {
  ingredients = "Water; Methylparaben = Nipagin; Ethylparaben; Phenoxyethanol"
  var desk = Desk(Book {
    ..all_free_book("Water 88; Rose 10; Guard P 2", ingredients, "Parabens: 0.76455"),
    blends: [
      blend_of("Guard P", "Methylparaben 15-20; Ethylparaben 10-15; Phenoxyethanol 65-75"),
      blend_of("Rose", "Water 97-98; Guard P 2; Nipagin <1"),
    ],
    groups: [group_of("Parabens", "Methylparaben 90.8; Ethylparaben 83.1")],
  })

  screen = desk.press("5{end}")
  expect shows(screen, "✓ EU") and shows(screen, "Parabens 0.48246-0.76455 ok, max 0.76455%")
  sources = desk.press("s")
  expect shows(sources, "Sources of Parabens") and shows(sources, "0.0908% Nipagin at 0-1%")
  _ = desk.press("qe" + limit_box(limit: "{clear}0.7") + "x")
  expect io.read_text("./labels/Cream.txt").ends_with("""
       Parabens        0.48246-0.76455  OVER 0.7%

    Parabens reaches 0.76455%, which is 0.06455 over its limit of 0.7%:
      0.6125%   Guard P at 2%
      0.3632%     Methylparaben at 15-20%
      0.2493%     Ethylparaben at 10-15%
      0.15205%  Rose at 10%
      0.0908%     Nipagin at 0-1%
      0.06125%    Guard P at 2%, broken down above

    """)
}

test "a group is held to the rows for the recipe's kind, and a member only to its own" {
  rows = "Benzoates: 0.5:: leave-on; Benzoates: 2.5:: rinse-off"
  recipe = "Water 99.4; Benzoic Acid 0.1; Sodium Benzoate 0.5"
  var desk = Desk(all_free_book(recipe, "Sodium Benzoate; Benzoic Acid; Water", rows))
  _ = desk.press(
    "6aBenzoates{enter}a"
      + member_box(name: "Benzoic Acid")
      + "a"
      + member_box(name: "Sodium Benzoate", counts_as: "84.7")
  )
  expect shows(desk.press("1e" + recipe_box(kind: "leave-on") + "5"), "Benzoates 0.5235 OVER 0.5%")
  expect shows(
    desk.press("1e" + recipe_box(kind: "{clear}rinse-off") + "5"),
    "Benzoates 0.5235 ok, max 2.5%",
  )
  screen = desk.press("4{right}dy5")
  for text in ["? EU", "Sodium Benzoate 0.5 UNCHECKED", "Benzoates 0.5235 ok, max 2.5%"] {
    expect shows(screen, text)
  }
}

test "merged members count once at the larger percentage, and renames keep the total and limit" {
  recipe = "Water 99.5; Methylparaben 0.3; Nipagin 0.2"
  var desk = Desk(Book {
    ..all_free_book(recipe, "Nipagin; Methylparaben; Water", "Parabens: 0.48"),
    groups: [group_of("Parabens", "Methylparaben 90; Nipagin 100")],
  })

  expect shows(desk.press("5"), "Parabens 0.47 ok, max 0.48%")
  expect shows(desk.press("3mMethylparaben{enter}5"), "Parabens 0.5 OVER 0.48%")
  expect shows(desk.press("u"), "Parabens 0.47 ok, max 0.48%")
  expect shows(
    desk.press("3e{clear}MP{enter}6e{clear}All Parabens{enter}5"),
    "All Parabens 0.47 ok, max 0.48%",
  )
  expect shows(desk.press("3dy"), "MP can't be deleted while it is a member of All Parabens")
}

test "a group with no row is unchecked, and one with a row can't be deleted" {
  var desk = Desk(Book {
    ..all_free_book("Water 99.9; Isobutylparaben 0.1", "Water; Isobutylparaben; Boric Acid", ""),
    groups: [
      group_of("Branched Parabens", "Isobutylparaben 100; Isopropylparaben 100"),
      group_of("Borates", "Boric Acid 100"),
    ],
  })

  unchecked = desk.press("5{end}")
  expect shows(unchecked, "NOT FULLY CHECKED: 1 unchecked") and not shows(unchecked, "Borates")
  banned = desk.press("e" + limit_box(limit: "banned"))
  expect shows(banned, "Branched Parabens 0.1 BANNED") and shows(banned, "✗ EU")
  expect shows(desk.press("6dy"), "Branched Parabens can't be deleted while it has a row in EU.")
  _ = desk.press("{down}dy")
  expect store.load(".").book.groups.map(group => group.name.written) == ["Branched Parabens"]
}

test "an undo can take away the group's line that's selected" {
  var desk = glycols_desk("", "")
  expect shows(
    desk.press("6{right}a" + member_box(name: "Glycerin", counts_as: "50") + "5{end}"),
    "Glycols reaches 4.62%",
  )
  expect shows(desk.press("u"), "Tea Extract reaches 0.4%")
}
