// Every saved sheet, with the milk that it began from, so that the season's drift can be read off.
import fields
import icons { Icon }
import locale
import time
import extra/data_table { actions_column, column }
import widgets/dialog
import ../rules/sheet { Sheet }
import ../rules/units { Hundredths }
import ../state/book
import ./backup { Backup }
import ./titled_dialog { TitledDialog }
import ./words { number, number_or_dash }

pub data Listing {
  id: Text,
  title: Text,
  day: time.Date,
  milk: Hundredths,
  fat: Hundredths?,
  protein: Hundredths?,
  weights: Int,
}

pub Listing is fields.Fields

fn Listing.of(key: Str, sheet: Sheet) -> Listing {
  milk = sheet.all_milk()
  Listing {
    id: key,
    title: sheet.title,
    day: sheet.day,
    milk: units.kilograms(milk.weight()),
    fat: milk.percent(:fat),
    protein: milk.percent(:protein),
    weights: sheet.weighed.size,
  }
}

const columns = [
  column("title", "Make", cell_class: "wrap"),
  column("day", "Day"),
  column("milk", "Milk kg"),
  column("fat", "Fat %"),
  column("protein", "Protein %"),
  column("weights", "Weighings"),
  actions_column("Delete"),
]

pub view BookDialog(on.close) {
  live listings = book.saved.map((key, sheet) => Listing.of(key, sheet))
  live table = data_table.table(@listings, listing => listing.id, columns, default_sort: "-day")

  fn open(listing: Listing) {
    book.turn_to(listing.id)
    on.close()
  }

  <TitledDialog title="The make book" on.close={on.close()}>
    <data_table.Table
      table={@table}
      label="Saved sheets"
      empty="A sheet is saved here as soon as you write on it."
    >
      view cell(listing, field) {
        <Cell listing={listing} field={field} on.open={open(listing)}/>
      }
    </data_table.Table>
    if @listings.size > 10 { <data_table.Footer table={@table}/> }
    if book.unreadable_count > 0 {
      <p class="hint short">
        "{book.unreadable_count.with_noun("saved sheet", "saved sheets")} couldn’t be read."
      </p>
    }
    <Backup/>
  </TitledDialog>
}

view Cell(listing: Listing, field: Str, on.open) {
  name = "{listing.title}, {locale.date(listing.day)}"

  match field {
    "title" => {
      <button type="button" class="link" aria-label="Open {name}" on.click={on.open()}>
        {listing.title}
      </button>
      if listing.id == book.open_key { " " <span class="badge">"Showing"</span> }
    }
    "day" => "{locale.date(listing.day)}"
    "milk" => "{number(listing.milk)}"
    "fat" => "{number_or_dash(listing.fat)}"
    "protein" => "{number_or_dash(listing.protein)}"
    "weights" => "{listing.weights}"
    else => <button
      type="button"
      class="ghost icon small"
      aria-label="Delete {name}"
      on.click={delete(listing.id, name)}
    >
      <Icon name={icons.trash_2}/>
    </button>
  }
}

action delete(key: Text, name: Text) {
  skip if running

  detail = "Its measured weights go with it, and this can’t be undone."
  if await dialog.confirm(
    "Delete {name}?",
    detail: detail,
    accept: "Delete it",
    is_destructive: true,
  ) {
    book.tear_out(key)
  }
}
