// The workbook that's open, which changes only by being saved.
import io
import ./catalogs { Catalog }
import ./store

pub type Workbook {
  pub readonly folder: Path,
  pub readonly catalog: Frozen<Catalog>,
  leftovers: store.Leftovers = [],
}

pub data NotSaved { message: Text }

pub NotSaved is Shown {
  fn text(self) -> Text { @message }
}

pub fn Workbook.new(take folder: Path, take catalog: Catalog) -> Workbook {
  Workbook { folder, catalog: Frozen.of(catalog) }
}

// The save comes first, so that the screen never shows work that would be lost.
pub fn Workbook.replace(edit self, take catalog: Frozen<Catalog>) {
  claim before store.check_unedited(_, shown, _) { shown == old @catalog.book }
  claim if fails { @catalog.book == old @catalog.book }
  claim if succeeds {
    @catalog.book == old catalog.book
      and any store.save(folder, saved) returned _ { folder == @folder and saved == @catalog.book }
  }

  _ = store.check_unedited(@folder, @catalog.book, edit @leftovers) catch e {
    reason = match e {
      store.OutsideEdit(_) => "workbook.json was changed outside the form. Quit and start again."
      io.Error(error) => "{error}"
    }

    fail NotSaved { message: "Not saved: {reason}" }
  }

  store.save(@folder, catalog.book) catch e {
    @leftovers.push(Frozen.of(catalog.book))
    store.put_back(@folder, @catalog.book, edit @leftovers) catch _ {
      fail NotSaved { message: "Not saved, but it may be in the file until a save succeeds: {e}" }
    }

    fail NotSaved { message: "Not saved: {e}" }
  }

  @catalog = catalog
  @leftovers.clear()
}
