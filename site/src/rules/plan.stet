// The predictions for a sheet: backward from the targets, and then forward from the tanks.
import ./flow { Flow, Openings }
import ./links { Id }
import ./search { Duty }
import ./sheet { Sheet }
import ./target { Shortage }
import ./units { Milligrams }

pub data Plan { flow: Flow, openings: Openings, duties: List<Duty> }

pub fn Plan.of(sheet: Sheet) -> Plan {
  search.Proposal { duties, openings } = search.propose(sheet)
  Plan { flow: flow.follow(sheet, openings), openings, duties }
}

// What a vat lacks to reach its target. It's none for a box that has no target.
pub fn Plan.shortage(self, sheet: Sheet, id: Id) -> Shortage? {
  target.shortage(@flow.input_of(id), try sheet.stations.get(id)?.process.target())
}

// How much more a split asks for than reaches it.
pub fn Plan.overdraft(self, sheet: Sheet, id: Id) -> Milligrams? {
  some(:split(:weight(asked))) = sheet.stations.get(id)?.process else return none
  lacking = units.milligrams(asked) - @flow.input_of(id).weight()
  if units.kilograms(lacking) > 0 { lacking } else { none }
}

pub fn Plan.splits_for(self, vat: Id) -> List<Id> {
  @duties.filter(duty => duty.goal.vat == vat).map(duty => duty.split)
}

pub fn Plan.vat_served_by(self, split: Id) -> Id? {
  @duties.first_where(duty => duty.split == split)?.goal.vat
}
