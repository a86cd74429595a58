// The state of the form.
import ./books { Book }

pub data App { book: Book, selected: Size = 0 }
