// The predictions for a sheet: backward from the targets, and then forward from the tanks.
import ./balance { carried_to }
import ./flow { Flow, Openings }
import ./free_splits { Duty, can_serve }
import ./links { Id }
import ./search { Proposal }
import ./sheet { Sheet }
import ./stream { Part }
import ./target { Shortage }
import ./units { Milligrams }

pub data Plan { flow: Flow, openings: Openings, duties: List<Duty> }

pub fn Plan.of(sheet: Sheet, proposal: Proposal) -> Plan {
  require proposal.workings == sheet.workings()
  claim result.flow == flow.follow(sheet, result.openings)
  claim result.openings == proposal.openings

  openings = proposal.openings
  Plan { flow: flow.follow(sheet, openings), openings, duties: proposal.duties }
}

// What a vat lacks to reach its target. It's none for a box that has no target.
pub fn Plan.shortage(self, sheet: Sheet, id: Id) -> Shortage? {
  claim match sheet.stations.get(id)?.process {
    some(:vat(_, some(wanted))) => result == target.shortage(@flow.input_of(id), wanted)
    else => result is none
  }

  target.shortage(@flow.input_of(id), try sheet.stations.get(id)?.process.target())
}

// How much more a split asks for than reaches it.
pub fn Plan.overdraft(self, sheet: Sheet, id: Id) -> Milligrams? {
  // Less than 5 grams would be shown as 0.00 kg.
  claim match sheet.stations.get(id)?.process {
    some(:split(:weight(wanted))) => {
      excess = units.milligrams(wanted) - @flow.input_of(id).weight()
      if excess >= 5000 { result is some(more) and more == excess } else { result is none }
    }
    else => result is none
  }

  some(:split(:weight(asked))) = sheet.stations.get(id)?.process else return none
  @flow.overdraft(id, units.milligrams(asked))
}

pub fn Plan.splits_for(self, box: Id) -> List<Id> {
  @duties.filter(duty => duty.box == box).map(duty => duty.split)
}

// The splits left for the sheet that lead to a vat but are shown to get nothing, from the top down.
pub fn Plan.dry_splits(self, sheet: Sheet, vat: Id) -> List<Id> {
  sheet.links.order.filter(id => {
    can_serve(sheet, id, vat) and units.kilograms(@flow.input_of(id).weight()) == 0
  })
}

pub fn Plan.served_by(self, split: Id) -> Id? {
  @duties.first_where(duty => duty.split == split)?.box
}

// The milk that a vat or a split is judged by is all that its lines bring it, and nothing else.
pub proof fn a_box_is_judged_by_its_own_milk(sheet: Sheet, proposal: Proposal, id: Id, part: Part) {
  require proposal.workings == sheet.workings()
  require sheet.stations.get(id) is some(station) and station.process is not :tank(_)
  claim if Plan.of(sheet, proposal) returns plan {
    plan.flow.input_of(id).amount(part) == carried_to(plan.flow.lines, id, part)
  }
}
