// What the screen shows, and what each key does.
import extra/term_ui as ui
import ./app { App }
import ./percents

// This runs again after every key, so it changes the state only inside a handler.
pub fn show(edit app: App) {
  ui.panel("Recipes", () => {
    app.selected = ui.list("recipes", app.catalog.book.recipes.size, app.selected, at => {
      recipe = app.catalog.book.recipes[at]
      ui.label("{recipe.name}: {percents.show(recipe.total())}%")
    })
  })

  if ui.is_pressed(:char('q'), help: "quit") { ui.quit() }
  ui.key_help()
}
