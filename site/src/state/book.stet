// The make book: every sheet that's saved in this browser, and the one that's open in this tab.
import locale
import page
import storage
import time
import extra/undo
import ../rules/links { Id }
import ../rules/make { Make }
import ../rules/process { Process }
import ../rules/recipes { Recipe }
import ../rules/sheet { Sheet }

// Undo would bring back a whole sheet, and so erase a weight that another tab had written on it.
live sheets = storage.records<Sheet>("sheets", on.outside_change: forget_steps())

// An empty book shows this sample, which is saved once it's changed.
var sample = Recipe.tomme.sheet(today())
var sample_key = new_key()

var history = undo.History<Sheet>.new(max_steps: 200)

// The gesture that made the latest change, if it's still going on.
var open_gesture: Text? = none

pub live is_loading = @sheets.is_loading

pub live open_key =
  @sheets.all.keys().max_by(key => (@sheets.all[key].day, key[..])) else @sample_key

pub live sheet = @sheets.all.get(@open_key) else @sample
pub live worked = Make.of(@sheet)
pub live can_undo = @history.can_undo()
pub live can_redo = @history.can_redo()

pub fn today() -> time.Date { locale.local_date(Clock.now()) else time.date(Clock.now()) }

// Keys sort in the order that their sheets were started.
fn new_key() -> Text { "{Clock.now().ms()}-{page.uuid()}" }

// Changes that belong to one `gesture`, such as a slider's, are undone together.
pub fn change(make_change: fn(edit Sheet), gesture: Str? = none) {
  var changed = copy @sheet
  make_change(edit changed)
  if changed == @sheet { return }
  if gesture is none or gesture != @open_gesture { @history.record(@sheet) }
  @open_gesture = gesture
  @sheets.set(@open_key, changed)
}

pub fn end_gesture() { @open_gesture = none }

pub fn adjust(id: Id, process: Process) { change(it => it.adjust(id, process)) }

pub fn undo_step() {
  var restored = copy @sheet
  if @history.undo(edit restored) { @sheets.set(@open_key, restored) }
  end_gesture()
}

pub fn redo_step() {
  var restored = copy @sheet
  if @history.redo(edit restored) { @sheets.set(@open_key, restored) }
  end_gesture()
}

fn forget_steps() {
  @history.clear()
  end_gesture()
}
