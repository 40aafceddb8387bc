// A sheet together with all that's worked out from it. The views draw one of these.
import ./balance { sheet_balances }
import ./flow
import ./kinds { Kind }
import ./links { Id, Outlet }
import ./plan { Plan }
import ./review { Review }
import ./search { Proposal }
import ./sheet { Sheet }
import ./stream { Part }
import ./substances { Substance }

// Other files can only get one from `Make.of`, so its parts always belong together.
pub type Make {
  pub readonly sheet: Sheet,
  pub readonly plan: Plan,
  pub readonly review: Review,
  pub readonly substances: Map<Outlet, Substance>,
}
  claim @plan.flow.steps.map(step => step.id) == @sheet.links.order
  claim every step in @plan.flow.steps { step.suits_its_kind(@sheet) }
  claim every part: Part { sheet_balances(@plan.flow, part) }

pub fn Make.of(sheet: Sheet, proposal: Proposal) -> Make {
  // Recalculating leaves the sheet as she wrote it, with every weight that she measured.
  claim identical(result.sheet, sheet)
  claim result.plan.flow == flow.follow(sheet, result.plan.openings)
  claim identical(result.plan, Plan.of(sheet, proposal))
  claim identical(result.review, Review.of(sheet, result.plan))

  plan = Plan.of(sheet, proposal)
  Make {
    sheet,
    review: Review.of(sheet, plan),
    substances: substances.on_lines(sheet, plan.flow),
    plan,
  }
}

pub fn Make.name(self, id: Id) -> Text { @sheet.stations[id].name }

pub fn Make.kind(self, id: Id) -> Kind { @sheet.stations[id].kind() }

pub fn Make.substance_in(self, id: Id) -> Substance {
  substances.inside(id, @plan.flow, @substances)
}

// Such as "Cream", or after a split "Cream drawn off".
pub fn Make.line_label(self, outlet: Outlet) -> Text {
  substance = @substances[outlet].label
  if @kind(outlet.station) != :split { return substance }
  match outlet.side {
    :first => "{substance} drawn off"
    :second => "{substance} left"
  }
}

// Such as "Cream from Separator".
pub fn Make.line_name(self, outlet: Outlet) -> Text {
  "{@line_label(outlet)} from {@name(outlet.station)}"
}
