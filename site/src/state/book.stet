// The make book: every sheet that's saved in this browser, and the one that's open in this tab.
import locale
import page
import storage
import time
import extra/undo
import ../rules/filling
import ../rules/links { Id }
import ../rules/make { Make }
import ../rules/process { Process }
import ../rules/recipes { Recipe }
import ../rules/search
import ../rules/sheet { Sheet }

// Undo would bring back a whole sheet, and so erase a weight that another tab had written on it.
live sheets = storage.records<Sheet>("sheets", on.outside_change: forget_steps())

live bookmark = storage.slot<Text>("bookmark", "", area: :tab)

// An empty book shows this sample, which is saved once it's changed.
var sample = Recipe.tomme.sheet(today())
var sample_key = new_key()

var current_day = today()
var history = undo.History<Sheet>.new(max_steps: 200)

// The gesture that made the latest change, if it's still going on.
var open_gesture: Text? = none

pub live is_loading = @sheets.is_loading

pub live saved = @sheets.all
pub live unreadable_count = @sheets.unreadable.size

// The latest sheet is open, until this tab has written on one or turned to one.
live latest_key = @saved.keys().max_by(key => (@saved[key].day, key[..])) else @sample_key
pub live open_key = if @saved.has(@bookmark.value) { @bookmark.value } else { @latest_key }

pub live sheet = @saved.get(@open_key) else @sample

// Working backward can be slow, so it's done again only when the workings change.
live workings = @sheet.workings()
live proposal = search.propose(@workings)
pub live worked = Make.of(@sheet, @proposal)

pub live can_fill = filling.can_fill(@sheet, @proposal.openings)
pub live can_undo = @history.can_undo()
pub live can_redo = @history.can_redo()
pub live is_from_earlier_day = @sheet.day < @current_day

// A tablet in the dairy may be left open overnight.
task follow_the_calendar {
  loop {
    await sleep(1m)
    @current_day = today()
  }
}

pub fn today() -> time.Date { locale.local_date(Clock.now()) else time.date(Clock.now()) }

// Keys sort in the order that their sheets were started. A backup's sheets all come at once, so
// they go by their `place` in it.
fn new_key(place: Int = 0) -> Text { "{Clock.now().ms()}-{place.zero_pad(9)}-{page.uuid()}" }

pub fn in_order_started() -> List<Sheet> { @saved.keys().sorted().map(key => @saved[key]) }

// Changes that belong to one `gesture`, such as a slider's, are undone together.
pub fn change(make_change: fn(edit Sheet), gesture: Str? = none) {
  var changed = copy @sheet
  make_change(edit changed)
  if changed == @sheet { return }
  if gesture is none or gesture != @open_gesture { @history.record(@sheet) }
  @open_gesture = gesture
  save(changed)
}

pub fn end_gesture() { @open_gesture = none }

pub fn adjust(id: Id, process: Process) { change(it => it.adjust(id, process)) }

// Returns how many blanks it filled.
pub fn fill_rest() -> Int {
  var count = 0
  change(it => count = filling.fill_rest(edit it, @proposal.openings))
  count
}

pub fn undo_step() {
  var restored = copy @sheet
  if @history.undo(edit restored) { save(restored) }
  end_gesture()
}

pub fn redo_step() {
  var restored = copy @sheet
  if @history.redo(edit restored) { save(restored) }
  end_gesture()
}

fn save(take changed: Sheet) {
  key = @open_key
  @sheets.set(key, changed)
  @bookmark.set(key)
}

pub fn turn_to(key: Str) {
  if key != @open_key { forget_steps() }
  @bookmark.set(key)
}

pub fn start_recipe(recipe: Recipe) { start(recipe.sheet(today())) }

// The copy is for today, or for the day after a sheet that's already today's or later.
pub fn start_next_morning() {
  next_day = @sheet.day.plus_days(1) else @sheet.day
  save(@sheet)
  start(@sheet.copy_for(if next_day < today() { today() } else { next_day }))
}

// A new sheet never takes the place of an old one.
fn start(take fresh: Sheet) {
  key = new_key()
  turn_to(key)
  @sheets.set(key, fresh)
}

// Adds those that the book doesn't already have, and returns how many that is. A sheet that has
// changed since its backup is kept beside the older copy.
pub fn take_in(incoming: [Sheet]) -> Int {
  fresh = incoming.filter(offered => not @saved.any((_, kept) => kept == offered))
  @bookmark.set(@open_key)
  for place, offered in fresh { @sheets.set(new_key(place), copy offered) }
  fresh.size
}

pub fn tear_out(key: Str) {
  if key == @open_key { forget_steps() }
  @sheets.remove(key)
}

fn forget_steps() {
  @history.clear()
  end_gesture()
}
