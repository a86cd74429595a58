// The changes that can be undone and redone.
import ./books { Book }
import ./catalogs { Catalog }
import ./changes { Change }
import ./descriptions
import ./workbooks { Workbook }

// How many changes can be undone. Each keeps a copy of the workbook in memory.
const undo_depth = 50

// A change, and the workbook on the far side of it.
pub data Step { description: Text, catalog: Frozen<Catalog> }

// What can be undone, and what can be redone. The next of each is its last.
pub data History { earlier: List<Step> = [], later: List<Step> = [] }

// Every workbook that undo and redo can reach, the oldest first. The open one is at `earlier.size`.
pub spec fn History.versions(self, open: Book) -> [Book] {
  @earlier.map(step => step.catalog.book)
    + [open]
    + @later.map(step => step.catalog.book).reversed()
}

// Makes the change and saves it, or fails with why it's refused.
pub fn History.commit(edit self, edit workbook: Workbook, change: Change) {
  catalog = changes.apply(workbook.catalog.value, change)
  description = descriptions.of(workbook.catalog.book, change)
  @earlier.push(switch_workbook(edit workbook, Step { description, catalog: Frozen.of(catalog) }))
  if @earlier.size > undo_depth { _ = @earlier.remove(0) }
  @later.clear()
}

// Returns the description of the change that was undone.
pub fn History.undo(edit self, edit workbook: Workbook) -> Text {
  step = copy @earlier.last() else panic("there's nothing to undo")
  @later.push(switch_workbook(edit workbook, step))
  _ = @earlier.pop()
  step.description
}

// Returns the description of the change that was redone.
pub fn History.redo(edit self, edit workbook: Workbook) -> Text {
  step = copy @later.last() else panic("there's nothing to redo")
  @earlier.push(switch_workbook(edit workbook, step))
  _ = @later.pop()
  step.description
}

// Saves the step's workbook in place of the open one, and returns the step that leads back.
fn switch_workbook(edit workbook: Workbook, step: Step) -> Step {
  back = Step { description: step.description, catalog: workbook.catalog }
  workbook.replace(step.catalog)
  back
}
