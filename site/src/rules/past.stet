// Which saved sheets are a box's past makes, and what really reached the box on each.
import ./actual
import ./links { Id, Outlet }
import ./rate
import ./search { Proposal }
import ./sheet { Sheet, Station }
import ./stream { Stream }
import ./units { Kilograms }

pub const most_listed = 30

// The saved sheets. Their keys sort in the order that they were started.
pub type Book = Map<Text, Sheet>

// A saved sheet, the box on it, and the weight of that box's cream, curd, ricotta, butter or
// cheese.
pub data PastMake { key: Text, sheet: Sheet, id: Id, weighed: Kilograms }

// The boxes that have a rate to learn, in the order that they were drawn.
pub fn covered(sheet: Sheet) -> List<Id> {
  sheet.stations.keys().filter(id => rate.of(sheet.stations[id].process) is not none)
}

// The latest makes of one of the open sheet's boxes, newest first.
pub fn makes(book: Book, open: Sheet, box: Station) -> List<PastMake> {
  var found = book.keys().filter_map(key => make_on(key, book[key], open, box))
  found.sort_by(make => (make.sheet.day.day_number(), make.key[..]))
  found.reverse()
  found.truncate(most_listed)
  found
}

fn make_on(key: Str, sheet: Sheet, open: Sheet, box: Station) -> PastMake? {
  if sheet.title != open.title or sheet.day >= open.day { return none }
  [id] = sheet.stations.keys().filter(id => is_namesake(sheet.stations[id], box)) else return none
  PastMake { key, sheet, id, weighed: try sheet.weighed.get(Outlet { station: id, side: :first }) }
}

fn is_namesake(one: Station, other: Station) -> Bool {
  one.name == other.name and one.kind() == other.kind()
}

pub fn PastMake.proposal_among(self, known: [Proposal]) -> Proposal? {
  workings = @sheet.workings()
  known.first_where(proposal => proposal.workings == workings)
}

// Light cream is thicker here, or the churn would learn the separator's difference again.
pub fn PastMake.reached(self, proposal: Proposal) -> Stream {
  require proposal.workings == @sheet.workings()

  actual.follow(@sheet, proposal.openings, light_cream: :thicker).input_of(@id)
}
