// The words at the head and the foot of a sheet.
import icons { Icon }
import locale
import widgets/toasts
import ../rules/sheet { Sheet }
import ../state/book
import ./field { Field }

pub view Heading(sheet: Sheet) {
  fn start_next_morning() {
    book.start_next_morning()
    day = locale.date(book.sheet.day)
    toasts.show(
      "Here’s a fresh copy for {day}. The last sheet is in the make book, with its weights."
    )
  }

  <div class="heading">
    <Field
      class="title"
      aria-label="Title"
      maxlength="60"
      value={sheet.title}
      on.change={if not value.is_blank() { book.change(it => it.title = value.trim()) }}
    />
    <Field
      type="date"
      class="handwritten"
      aria-label="Date"
      value={sheet.day}
      on.change={book.change(it => it.day = value, gesture: "date")}
    />
    <button
      type="button"
      class="primary screen-only"
      data-tip="Copy this make to a fresh sheet, with empty blanks"
      on.click={start_next_morning()}
    >
      <Icon name={icons.sunrise}/>"Next morning"
    </button>
  </div>
}

pub view Notes(notes: Str) {
  <section class="record">
    <h2>"Notes"</h2>
    <textarea
      class="handwritten"
      aria-label="Notes"
      placeholder="Culture, rennet, pH, weather…"
      value={notes}
      on.input={book.change(it => it.notes = copy value, gesture: "notes")}
      on.change={book.end_gesture()}
    ></textarea>
  </section>
}
