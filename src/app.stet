// The state of the form, which keeps the screen in step with the workbook.
part dialog_actions

import ./books { Book }
import ./catalogs { Catalog }
import ./changes { Change, Shelf }
import ./cursors { Cursor, Cursors }
import ./fields { Field }
import ./forms { Form, Purpose }
import ./histories { History }
import ./kinds { Kind }
import ./labels { Check }
import ./markets
import ./names { Name }
import ./notes { Note }
import ./reader
import ./reports { Report }
import ./shelves
import ./store
import ./workbooks { Workbook }

// The labels of the recipe that's selected, or why there are none.
pub type Labels = ready(Report) | blocked(Text)

pub type Screen = shelf(Shelf) | labels(Frozen<Labels>)

// The state is copied at each key, so whatever is large in it is frozen.
pub data App {
  workbook: Workbook,
  history: History = History {},
  screen: Screen = :shelf(:recipes),
  cursors: Cursors = Cursors {},
  dialog: Dialog? = none,
  query: Text = "",
  // Shown until the next key.
  notice: Note = Note {},
  // What the last undo or redo did. It stays until the workbook next changes, since the key may
  // have been a stray one.
  lasting_notice: Note = Note {},
}

pub fn App.new(take folder: Path, take catalog: Catalog) -> App {
  App { workbook: Workbook(folder, catalog) }
}

pub fn App.catalog(self) -> read Catalog { @workbook.catalog.value }

pub fn App.book(self) -> read Book { @workbook.catalog.book }

pub fn App.record_count(self, shelf: Shelf) -> Size { shelves.record_count(@book(), shelf) }

pub fn App.row_count(self, shelf: Shelf) -> Size {
  if @record_count(shelf) == 0 {
    0
  } else {
    shelves.row_count(@book(), shelf, @cursors.on(shelf).record)
  }
}

pub fn App.selected_row_name(self, shelf: Shelf) -> Name {
  Cursor { record, row } = @cursors.on(shelf)
  shelves.row_name(@book(), shelf, record, row)
}

pub fn App.open_labels(edit self) {
  @cursors.check = none
  @build_labels()
}

fn App.build_labels(edit self) {
  @screen = :labels(Frozen.of(labels_for(@catalog(), @cursors.on(:recipes).record)))
  if @cursors.market >= @book().markets.size { @cursors.market = 0 }
}

fn labels_for(catalog: Catalog, recipe: Size) -> Labels {
  if catalog.book.recipes.is_empty() { return :blocked("Enter a recipe under 1 Recipes.") }
  report = reports.build(catalog, catalog.book.recipes[recipe]) catch problem {
    return :blocked("No label for {catalog.book.recipes[recipe].title()}. {problem}")
  }

  if report.sections.is_empty() {
    :blocked("Add a market under 4 Markets.")
  } else {
    :ready(report)
  }
}

pub fn App.export(edit self, report: Report) {
  name = store.export(@workbook.folder, report.recipe, report.sheet()) catch e {
    @warn("Not exported: {e}")
    return
  }

  @notice = Note { text: "Exported to labels/{name}, beside the workbook." }
}

fn App.commit(edit self, change: Change) {
  @history.commit(edit @workbook, change)
  @lasting_notice = Note {}
  @refresh()
}

// Undo and redo only move the open workbook's position among its versions, so one after the other
// gives back the same workbook.
spec fn App.versions(self) -> [Book] { @history.versions(@workbook.catalog.book) }

spec fn App.position(self) -> Int { @history.earlier.size }

pub fn App.undo(edit self) {
  claim @versions() == (old self).versions()
  claim @position() == (old self).position() - if Workbook.replace returned _ { 1 } else { 0 }

  description = @history.undo(edit @workbook) catch refusal { return @warn("{refusal}") }
  @lasting_notice = notes.warning("{description} was undone.")
  @refresh()
}

pub fn App.redo(edit self) {
  claim @versions() == (old self).versions()
  claim @position() == (old self).position() + if Workbook.replace returned _ { 1 } else { 0 }

  description = @history.redo(edit @workbook) catch refusal { return @warn("{refusal}") }
  @lasting_notice = Note { text: "{description} was redone." }
  @refresh()
}

fn App.warn(edit self, text: Str) { @notice = notes.warning(text) }

// Brings the cursors and any labels up to date with the workbook.
fn App.refresh(edit self) {
  @cursors.keep_within(@workbook.catalog.book)
  if @screen is :labels(_) { @build_labels() }
}
