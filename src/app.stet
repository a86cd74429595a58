// The state of the form.
import ./catalogs { Catalog }

pub data App { catalog: Catalog, selected: Size = 0 }
