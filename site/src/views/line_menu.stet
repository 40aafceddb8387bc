// The places that a line can be sent.
import widgets/menus { ContextMenu, MenuItem, RadioItem, Submenu }
import ../rules/kinds { Kind }
import ../rules/links { Outlet }
import ../rules/make { Make }
import ../state/pencil
import ../state/wiring { Question }
import ./pictures { Picture }

pub view LineMenu(make: Make, question: Question) {
  outlet = question.outlet

  <ContextMenu
    anchor={question.anchor}
    popup_label="Where to send {make.line_name(outlet)}"
    popup_class="line-menu"
    on.close={wiring.close()}
  >
    if question.point is not none {
      <NewBoxes question={question}/>
    } else {
      <Submenu popup_class="line-menu">
        view label() { "Pour into" }
        <OtherBoxes make={make} outlet={outlet}/>
      </Submenu>
      <Submenu popup_class="line-menu">
        view label() { "Pour into a new" }
        <NewBoxes question={question}/>
      </Submenu>
      <MenuItem on.click={pencil.split_line(outlet)}>"Split this line"</MenuItem>
      if make.sheet.links.targets.has(outlet) {
        <MenuItem on.click={pencil.unlink(outlet)}>"Unlink"</MenuItem>
      }
    }
  </ContextMenu>
}

view OtherBoxes(make: Make, outlet: Outlet) {
  for id, station in make.sheet.stations {
    if id == outlet.station { continue }
    <RadioItem
      checked={make.sheet.links.targets.get(outlet) == id}
      on.click={pencil.link(outlet, id)}
    >
      <Picture kind={station.kind()} substance={make.substance_in(id)}/>{station.name}
    </RadioItem>
  }
}

view NewBoxes(question: Question) {
  for kind in Kind.all {
    <MenuItem on.click={pencil.add_after(question.outlet, kind, question.point)}>
      <Picture kind={kind}/>{kind.label}
    </MenuItem>
  }
}
