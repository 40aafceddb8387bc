// Saving the make book to a file, and reading one back.
import browser
import icons { Icon }
import json
import uploads
import ../rules/sheet { Sheet }
import ../state/book

pub view Backup() {
  var report = ""

  fn download() {
    Files.download(File([json.encode(book.in_order_started())], "make-book-{book.today()}.json"))
  }

  action read_file(file: File) {
    queue if running

    text = await Files.read_text(file) else ""
    @report = match json.try_decode<List<Sheet>>(text) {
      some(sheets) =>
        "Added {book.take_in(sheets).with_noun("sheet", "sheets")} that the book didn’t have."
      none => "That file isn’t a make book, or it’s damaged. Nothing was added."
    }
  }

  <div class="row">
    <button type="button" disabled={book.saved.is_empty()} on.click={download()}>
      <Icon name={icons.download}/>"Save a backup"
    </button>
    <uploads.FileButton
      accept=".json"
      multiple={false}
      on.files={for file in value { read_file(file) }}
    >
      <Icon name={icons.upload}/>"Add from a backup"
    </uploads.FileButton>
    <p class="hint report" role="status">
      if @report.is_empty() { "The book is kept only in this browser." } else { "{@report}" }
    </p>
  </div>
}
