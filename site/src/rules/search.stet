// Works a sheet backward to the openings of its free splits, for the vats' targets and then for the
// fixed weights. It only proposes them: whatever it finds, flow.follow balances, and a Plan says
// truly what's short.
import ./flow { Openings }
import ./free_splits { Duty }
import ./sheet { Sheet }
import ./target_search
import ./weight_search

// A proposal suits any sheet that has these workings.
pub type Proposal {
  pub readonly workings: Sheet,
  pub readonly duties: List<Duty>,
  pub readonly openings: Openings,
}

pub fn propose(sheet: Sheet) -> Proposal {
  var found = target_search.for_targets(sheet)
  for duty in weight_search.meet_all(sheet, found.halves, edit found.openings) {
    if found.duties.all(it => it.split != duty.split) { found.duties.push(duty) }
  }

  Proposal { workings: sheet.workings(), duties: found.duties, openings: found.openings }
}
