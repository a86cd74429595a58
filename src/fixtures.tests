// Short ways to write test data.
import ./names { Name }

pub fn named(text: Str) -> Name { Name.read(text) else panic("that isn't a name") }
