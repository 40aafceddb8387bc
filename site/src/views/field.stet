// A field whose entry is saved at Enter. Undo's key can take back her typing only in one of these.
import ../state/typing

pub view Field(...input) {<input key={typing.fresh_starts} .../>}
