// Opening each kind of box, and acting on its answer.
part of app

pub type Dialog =
  | form(Form)
  | confirm(question: Text, change: Change)
  | identify(name: Name, used_in: Shelf)
  | find(shelf: Shelf, in_rows: Bool)
  | reader(title: Text, lines: Frozen<List<reader.Line>>)

pub fn App.open_form(edit self, take purpose: Purpose) { @dialog = :form(Form(@book(), purpose)) }

// Opens the row of the selected market's table that decided this check, or a new row for it.
pub fn App.edit_rule(edit self, check: Check, kind: Kind?) {
  market = @book().markets[@cursors.market]
  (name, rules) = if check.ingredient is some(at) {
    (@book().ingredients[at].name, market.rules_for(@book().ingredients[at]))
  } else {
    (check.name, market.rules_for_group(check.name))
  }

  deciding = markets.deciding_row(rules, kind, check.verdict)
  row = market.rules.find_where(rule => rule == deciding)
  var form = Form(@book(), :row(:markets, @cursors.market, row))
  if row is none { form.inputs[0].value = name.written }
  @dialog = :form(form)
}

// Makes the form's change, and closes it. If that's refused, the form stays open with what was
// typed, and this returns the field to correct.
pub fn App.save_form(edit self, form: Form) -> Field? {
  change = form.change(@catalog()) catch mistake {
    @dialog = :form(Form { ..form, error: mistake.message })
    return mistake.field
  }

  @commit(change) catch refusal {
    @dialog = :form(Form { ..form, error: "{refusal}" })
    return form.inputs[0].field
  }

  @dialog = none
  none
}

// If a form that was saved added a record or a row, that's the last of its list.
pub fn App.select_added(edit self, purpose: Purpose) {
  match purpose {
    :record(shelf, none) => @cursors.select_record(shelf, @record_count(shelf) - 1)
    :row(shelf, record, none) =>
      @cursors.put(shelf, Cursor { record, row: @last_row(shelf, record) })
    else => {}
  }
}

// Asks about the name in the row that a form saved. If it was edited from Labels, that row needn't
// be the selected one.
pub fn App.ask_if_unknown(edit self, purpose: Purpose) {
  :row(shelf, record, at) = purpose else return
  name = shelves.row_name(@book(), shelf, record, at else @last_row(shelf, record))
  if @catalog().is_unknown(name) { @dialog = :identify(name, shelf) }
}

fn App.last_row(self, shelf: Shelf, record: Size) -> Size {
  shelves.row_count(@book(), shelf, record) - 1
}

pub fn App.identify_as_blend(edit self, name: Name, used_in: Shelf) {
  @accept(:put_blend(none, name, none))
  if @catalog().find(name) is some(:blend(at)) {
    @notice = Note { text: "Enter the breakdown of {name} under 2 Blends." }
    if used_in is not :blends { @cursors.put(:blends, Cursor { record: at }) }
  }
}

pub fn App.ask_to_remove_record(edit self, shelf: Shelf) {
  name = shelves.record_name(@book(), shelf, @cursors.on(shelf).record)
  rows = @row_count(shelf).with_noun(shelf.row_noun, "{shelf.row_noun}s")
  @dialog = :confirm(
    "Delete the {shelf.noun} {name}, and its {rows}?",
    :remove_record(shelf, @cursors.on(shelf).record),
  )
}

pub fn App.ask_to_remove_row(edit self, shelf: Shelf) {
  Cursor { record, row } = @cursors.on(shelf)
  name = shelves.row_name(@book(), shelf, record, row)
  @dialog = :confirm("Delete the {shelf.row_noun} {name}?", :remove_row(shelf, record, row))
}

// Closes the dialog, and makes a change that was chosen in it.
pub fn App.accept(edit self, change: Change) {
  @dialog = none
  @commit(change) catch refusal { @warn("{refusal}") }
}

pub fn App.find_next(edit self, shelf: Shelf, in_rows: Bool) {
  @dialog = none
  is_found = @cursors.select_match(@workbook.catalog.value, shelf, in_rows, @query)
  if not is_found { @warn("Nothing here matches {@query}.") }
}

pub fn App.open_reader(edit self, title: Str, take lines: List<reader.Line>) {
  @dialog = :reader(title, Frozen.of(lines))
}
