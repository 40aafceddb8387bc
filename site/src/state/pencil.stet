// The box that's picked, and the changes that are made to the diagram.
import ../rules/links { Id }
import ./book

// The sheet's key, and a box on that sheet.
var picked: (Text, Id)? = none

// A pick lapses when its box is removed or its sheet is put away.
pub live selected: Id? = match @picked {
  some((key, id)) if key == book.open_key and book.sheet.stations.has(id) => id
  else => none
}

pub fn select(id: Id) { @picked = (book.open_key, id) }

pub fn deselect() { @picked = none }
