// The knob under a tag, by which its line is sent somewhere.
import ../rules/flow { Line }
import ../rules/layout
import ../rules/make { Make }
import ../state/wiring { Question }
import ./handle { Handle }

pub view Knob(make: Make, line: Line) {
  outlet = line.outlet
  destination = line.to.map(to => "Goes to {make.name(to)}") else "Left standing"

  <Handle
    held={:line(outlet)}
    id="knob-{outlet.station}-{outlet.side.name}"
    class="knob"
    class.loose={line.to is none}
    aria-haspopup="menu"
    aria-label="Send {make.line_name(outlet)}"
    data-tip="{destination}. Drag to a box, or click."
    data-tip-side="right"
    data-substance={make.substances[outlet].name}
    style.left="{layout.tag_left(outlet.side) + layout.tag_width / 2}px"
    style.top="{layout.tag_top + layout.tag_height}px"
    on.press={wiring.ask(Question {
      outlet,
      anchor: :element("#knob-{outlet.station}-{outlet.side.name}"),
    })}
  ></Handle>
}
