// Undo, and what the screen says of it.
import system { FakeDisk }
import ./books { Book }
import ./desks { Desk, down, right, shows }
import ./fixtures { ingredient_of, market_of, recipe_of }

with Fs, Disk, FileInfo, FileControl = FakeDisk.new()

// Niacinamide has just been banned.
fn banned_desk() -> Desk {
  var desk = Desk(Book {
    recipes: [recipe_of("Cream", "Water 98; Niacinamide 2")],
    ingredients: [ingredient_of("Water"), ingredient_of("Niacinamide")],
    markets: [market_of("EU", "Water: free; Niacinamide: free")],
  })

  expect shows(desk.press("4{right}{down}e\r\x15banned\r\r\r\r5"), "✗ EU")
  desk
}

const ban = "The change to the row Niacinamide in the market EU"

test "an undo by a stray u is still on the screen after the next keys" {
  var desk = banned_desk()
  screen = desk.press("1Butyl5")
  expect shows(screen, "✓ EU") and shows(screen, "{ban} was undone.")
}
