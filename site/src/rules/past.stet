// Which saved sheets are a box's past makes, and what really reached the box on each.
import ./actual
import ./links { Id, Outlet }
import ./rate
import ./search { Proposal }
import ./sheet { Sheet, Station }
import ./stream { Stream }
import ./units { Kilograms }

pub const most_listed = 30

// The saved sheets. Their keys sort in the order that they were started.
pub type Book = Map<Text, Sheet>

// A saved sheet, the box on it, and the weight of that box's cream, curd, ricotta, butter or
// cheese.
pub data PastMake { key: Text, sheet: Sheet, id: Id, weighed: Kilograms }

// The boxes that have a rate to learn, in the order that they were drawn.
pub fn covered(sheet: Sheet) -> List<Id> {
  sheet.stations.keys().filter(id => rate.of(sheet.stations[id].process) is not none)
}

// Whether this box is the only one of its kind and name on an earlier sheet with the same title.
spec fn is_same_box(sheet: Sheet, id: Id, open: Sheet, box: Station) -> Bool {
  sheet.title == open.title
    and sheet.day < open.day
    and sheet.stations.has(id)
    and every other, station in sheet.stations {
      (other == id) == (station.name == box.name and station.kind() == box.kind())
    }
}

spec fn counts(sheet: Sheet, open: Sheet, box: Station) -> Bool {
  any id, _ in sheet.stations {
    is_same_box(sheet, id, open, box) and sheet.weighed.has(Outlet { station: id, side: :first })
  }
}

// Whether this is a sheet in the book, with the weight that she wrote for that box's yield.
spec fn PastMake.was_measured(self, book: Book, open: Sheet, box: Station) -> Bool {
  book.get(@key) == @sheet
    and is_same_box(@sheet, @id, open, box)
    and @sheet.weighed.get(Outlet { station: @id, side: :first }) == @weighed
}

// The latest makes of one of the open sheet's boxes, newest first.
pub fn makes(book: Book, open: Sheet, box: Station) -> List<PastMake> {
  claim every make in result { make.was_measured(book, open, box) }
  claim every at in 1..result.size { result[at].sheet.day <= result[at - 1].sheet.day }

  // A make is left out only for 30 that are no older.
  claim result.size <= 30
  claim every key, sheet in book {
    if counts(sheet, open, box) and not result.any(make => make.key == key) {
      result.size == 30 and sheet.day <= result[29].sheet.day
    }
  }

  var found = book.keys().filter_map(key => make_on(key, book[key], open, box))
  found.sort_by(make => (make.sheet.day, make.key[..]))
  found.reverse()
  found.truncate(most_listed)
  found
}

fn make_on(key: Str, sheet: Sheet, open: Sheet, box: Station) -> PastMake? {
  claim if result is some(make) {
    make.key == key
      and make.sheet == sheet
      and is_same_box(sheet, make.id, open, box)
      and sheet.weighed.get(Outlet { station: make.id, side: :first }) == make.weighed
  }

  claim if counts(sheet, open, box) { result is not none }

  if sheet.title != open.title or sheet.day >= open.day { return none }
  [id] = sheet.stations.keys().filter(id => is_namesake(sheet.stations[id], box)) else return none
  PastMake { key, sheet, id, weighed: try sheet.weighed.get(Outlet { station: id, side: :first }) }
}

fn is_namesake(one: Station, other: Station) -> Bool {
  one.name == other.name and one.kind() == other.kind()
}

pub fn PastMake.proposal_among(self, known: [Proposal]) -> Proposal? {
  workings = @sheet.workings()
  known.first_where(proposal => proposal.workings == workings)
}

// Light cream is thicker here, or the churn would learn the separator's difference again.
pub fn PastMake.reached(self, proposal: Proposal) -> Stream {
  require proposal.workings == @sheet.workings()

  actual.follow(@sheet, proposal.openings, light_cream: :thicker).input_of(@id)
}
