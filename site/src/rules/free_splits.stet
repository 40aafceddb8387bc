// What the search for the targets and the search for the fixed weights have in common. Both set the
// free splits, which are those that she has left for the sheet to work out.
import ./links { Id }
import ./sheet { Sheet }
import ./units { Milligrams }

// Milligrams are whole, so shares of fat that differ by less than this are taken to be the same.
pub const same_share = 0.00001

// A split, and the vat or the fixed weight that it's chiefly set for.
pub data Duty { split: Id, box: Id }

// The least weight that has to go on reaching a box.
pub data Floor { box: Id, least: Milligrams }

// Whether this is a free split that leads to that box.
pub fn can_serve(sheet: Sheet, id: Id, box: Id) -> Bool {
  sheet.stations[id].process is :split(:for_target) and sheet.links.routes_from(id).has(box)
}
