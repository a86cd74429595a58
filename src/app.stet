// The state of the form, and what the specialist can do to it.
import ./books { Book }
import ./catalogs { Catalog }
import ./changes { Change, Shelf }
import ./cursors { Cursor, Cursors }
import ./fields { Field }
import ./forms { Form, Purpose }
import ./histories { History }
import ./kinds { Kind }
import ./labels { Check }
import ./markets
import ./names { Name }
import ./notes { Note }
import ./reader
import ./reports { Report }
import ./shelves
import ./store
import ./workbooks { Workbook }

pub type Dialog =
  | form(Form)
  | confirm(question: Text, change: Change)
  | identify(name: Name, used_in: Shelf)
  | find(shelf: Shelf, in_rows: Bool)
  | reader(title: Text, lines: Frozen<List<reader.Line>>)

// The labels of the recipe that's selected, or why there are none.
pub type Labels = ready(Report) | blocked(Text)

pub type Screen = shelf(Shelf) | labels(Frozen<Labels>)

// The state is copied at each key, so whatever is large in it is frozen.
pub data App {
  workbook: Workbook,
  history: History = History {},
  screen: Screen = :shelf(:recipes),
  cursors: Cursors = Cursors {},
  dialog: Dialog? = none,
  query: Text = "",
  // Shown until the next key.
  notice: Note = Note {},
  // What the last undo or redo did. It stays until the workbook next changes, since the key may
  // have been a stray one.
  lasting_notice: Note = Note {},
}

pub fn App.new(take folder: Path, take catalog: Catalog) -> App {
  App { workbook: Workbook(folder, catalog) }
}

pub fn App.catalog(self) -> read Catalog { @workbook.catalog.value }

pub fn App.book(self) -> read Book { @workbook.catalog.book }

pub fn App.record_count(self, shelf: Shelf) -> Size { shelves.record_count(@book(), shelf) }

pub fn App.row_count(self, shelf: Shelf) -> Size {
  if @record_count(shelf) == 0 {
    0
  } else {
    shelves.row_count(@book(), shelf, @cursors.on(shelf).record)
  }
}

pub fn App.selected_row_name(self, shelf: Shelf) -> Name {
  Cursor { record, row } = @cursors.on(shelf)
  shelves.row_name(@book(), shelf, record, row)
}

pub fn App.find_next(edit self, shelf: Shelf, in_rows: Bool) {
  @dialog = none
  is_found = @cursors.select_match(@workbook.catalog.value, shelf, in_rows, @query)
  if not is_found { @warn("Nothing here matches {@query}.") }
}

pub fn App.open_labels(edit self) {
  @cursors.check = none
  @build_labels()
}

fn App.build_labels(edit self) {
  @screen = :labels(Frozen.of(labels_for(@catalog(), @cursors.on(:recipes).record)))
  if @cursors.market >= @book().markets.size { @cursors.market = 0 }
}

fn labels_for(catalog: Catalog, recipe: Size) -> Labels {
  if catalog.book.recipes.is_empty() { return :blocked("Enter a recipe under 1 Recipes.") }
  report = reports.build(catalog, catalog.book.recipes[recipe]) catch problem {
    return :blocked("No label for {catalog.book.recipes[recipe].title()}. {problem}")
  }

  if report.sections.is_empty() {
    :blocked("Add a market under 4 Markets.")
  } else {
    :ready(report)
  }
}

// Opens the row of the selected market's table that decided this check, or a new row for it.
pub fn App.edit_rule(edit self, check: Check, kind: Kind?) {
  market = @book().markets[@cursors.market]
  (name, rules) = if check.ingredient is some(at) {
    (@book().ingredients[at].name, market.rules_for(@book().ingredients[at]))
  } else {
    (check.name, market.rules_for_group(check.name))
  }

  deciding = markets.deciding_row(rules, kind, check.verdict)
  row = market.rules.find_where(rule => rule == deciding)
  var form = Form(@book(), :row(:markets, @cursors.market, row))
  if row is none { form.inputs[0].value = name.written }
  @dialog = :form(form)
}

pub fn App.open_reader(edit self, title: Str, take lines: List<reader.Line>) {
  @dialog = :reader(title, Frozen.of(lines))
}

pub fn App.export(edit self, report: Report) {
  name = store.export(@workbook.folder, report.recipe, report.sheet()) catch e {
    @warn("Not exported: {e}")
    return
  }

  @notice = Note { text: "Exported to labels/{name}, beside the workbook." }
}

pub fn App.open_form(edit self, take purpose: Purpose) { @dialog = :form(Form(@book(), purpose)) }

// Makes the open form's change. If that's refused, the form stays open with what was typed, and
// this returns the field to correct.
pub fn App.submit(edit self) -> Field? {
  some(:form(form)) = copy @dialog else panic("no form is open")
  change = form.change(@catalog()) catch mistake {
    @dialog = :form(Form { ..form, error: mistake.message })
    return mistake.field
  }

  @commit(change) catch refusal {
    @dialog = :form(Form { ..form, error: "{refusal}" })
    return form.inputs[0].field
  }

  @dialog = none
  match form.purpose {
    :record(shelf, none) => @cursors.select_record(shelf, @record_count(shelf) - 1)
    :row(shelf, record, none) => {
      @cursors.put(shelf, Cursor { record, row: shelves.row_count(@book(), shelf, record) - 1 })
    }
    else => {}
  }

  // A row that's edited from Labels needn't be the selected one, or on the current shelf.
  if form.purpose is :row(shelf, record, at) {
    name = shelves.row_name(@book(), shelf, record, at else @cursors.on(shelf).row)
    if @catalog().is_unknown(name) { @dialog = :identify(name, shelf) }
  }

  none
}

pub fn App.identify_as_blend(edit self, name: Name, used_in: Shelf) {
  @accept(:put_blend(none, name, none))
  if @catalog().find(name) is some(:blend(at)) {
    @notice = Note { text: "Enter the breakdown of {name} under 2 Blends." }
    if used_in is not :blends { @cursors.put(:blends, Cursor { record: at }) }
  }
}

pub fn App.ask_to_remove_record(edit self, shelf: Shelf) {
  name = shelves.record_name(@book(), shelf, @cursors.on(shelf).record)
  rows = @row_count(shelf).with_noun(shelf.row_noun, "{shelf.row_noun}s")
  @dialog = :confirm(
    "Delete the {shelf.noun} {name}, and its {rows}?",
    :remove_record(shelf, @cursors.on(shelf).record),
  )
}

pub fn App.ask_to_remove_row(edit self, shelf: Shelf) {
  Cursor { record, row } = @cursors.on(shelf)
  name = shelves.row_name(@book(), shelf, record, row)
  @dialog = :confirm("Delete the {shelf.row_noun} {name}?", :remove_row(shelf, record, row))
}

// Closes the dialog, and makes a change that was chosen in it.
pub fn App.accept(edit self, change: Change) {
  @dialog = none
  @commit(change) catch refusal { @warn("{refusal}") }
}

fn App.commit(edit self, change: Change) {
  @history.commit(edit @workbook, change)
  @lasting_notice = Note {}
  @refresh()
}

// Undo and redo only move the open workbook's position among its versions, so one after the other
// gives back the same workbook.
spec fn App.versions(self) -> [Book] { @history.versions(@workbook.catalog.book) }

spec fn App.position(self) -> Int { @history.earlier.size }

pub fn App.undo(edit self) {
  claim @versions() == (old self).versions()
  claim @position() == (old self).position() - if Workbook.replace returned _ { 1 } else { 0 }

  description = @history.undo(edit @workbook) catch refusal { return @warn("{refusal}") }
  @lasting_notice = notes.warning("{description} was undone.")
  @refresh()
}

pub fn App.redo(edit self) {
  claim @versions() == (old self).versions()
  claim @position() == (old self).position() + if Workbook.replace returned _ { 1 } else { 0 }

  description = @history.redo(edit @workbook) catch refusal { return @warn("{refusal}") }
  @lasting_notice = Note { text: "{description} was redone." }
  @refresh()
}

fn App.warn(edit self, text: Str) { @notice = notes.warning(text) }

// Brings the cursors and any labels up to date with the workbook.
fn App.refresh(edit self) {
  @cursors.keep_within(@workbook.catalog.book)
  if @screen is :labels(_) { @build_labels() }
}
