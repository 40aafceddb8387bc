// What the tests of both searches use, to draw sheets at random and to judge what's proposed.
import random
import ./fixtures { put, vat_for, vats_of }
import ./flow { Openings }
import ./links { Id, Outlet }
import ./search { Proposal }
import ./sheet { Sheet }
import ./stream { Stream }
import ./target_search
import ./units { Ratio }

// Takes one of the lines that don't go anywhere yet.
pub fn any_of(edit loose: List<Outlet>, edit chance: random.Rng) -> Outlet {
  loose.remove(chance.below(loose.size))
}

// Adds vats that have no targets. Each loose line is poured into one of them, or left standing.
pub fn end_in_vats(edit sheet: Sheet, loose: [Outlet], count: Int, edit chance: random.Rng) {
  vats = List.filled_by(count, _ => put(edit sheet, vat_for(none)))
  for outlet in loose {
    expect sheet.link(outlet, vats.get(chance.below(count + 1)) else continue) is none
  }
}

pub fn milk_in(sheet: Sheet, openings: Openings, id: Id) -> Stream {
  flow.follow(sheet, openings).input_of(id)
}

// The milk that a vat gets while the later ones have no targets, with no regard to the fixed
// weights. It has to keep half of that.
pub fn first_serving(take sheet: Sheet, vat: Id) -> Stream {
  for later in vats_of(sheet).filter(id => id > vat) { sheet.adjust(later, vat_for(none)) }
  milk_in(sheet, target_search.for_targets(sheet).openings, vat)
}

// How far a vat is from its target, in fat as a share of fat and protein together. One that's shown
// as 0.00 kg is as far off as can be, whatever the ratio of its few drops.
pub fn miss(milk: Stream, wanted: Ratio) -> F64 {
  if milk.weight() < 5000 or milk.fat + milk.protein == 0 { return 1.0 }
  if milk.fat_to_protein() == wanted { return 0.0 }
  (F64(milk.fat) / F64(milk.fat + milk.protein) - F64(wanted) / F64(wanted + 1)).abs()
}

// Whether she's told of every split that has been moved, once.
pub fn tells_of_each_move(proposal: Proposal) -> Bool {
  proposal.openings.all((moved, _) => proposal.duties.count(duty => duty.split == moved) == 1)
}
