// Past makes, with a tab for each box that has a rate to learn.
import widgets/tabs
import ../rules/links { Id }
import ../rules/past { PastMake }
import ../rules/search { Proposal }
import ../state/book
import ./box_history { BoxHistory }
import ./titled_dialog { TitledDialog }

const longest_pause = 250ms

// Unless it's opened from a box's card, it starts at the first box that has any makes.
pub view PastDialog(from_box: Id? = none, on.close) {
  var chosen = from_box
  var proposals = List<Proposal>()

  live boxes = past.covered(book.sheet)
  live makes =
    Map.of(@boxes, id => (id, past.makes(book.saved, book.sheet, book.sheet.stations[id])))
  live shown = @boxes.first_where(id => id == @chosen)
    else @boxes.first_where(id => not @makes[id].is_empty())
    else @boxes.first()

  live listed: List<PastMake> = if @shown is some(id) { @makes[id] } else { [] }
  live reached = @listed.filter_map(make => make.reached(try make.proposal_among(@proposals)))

  // A large sheet can take seconds to work backward, so the page gets a turn between them.
  task work_backward {
    restart on @listed

    var last_turn = Clock.monotonic()
    for make in copy @listed {
      if make.proposal_among(@proposals) is none { @proposals.push(search.propose(make.sheet)) }
      if Clock.monotonic() - last_turn > longest_pause {
        _ = await Window.next_frame()
        last_turn = Clock.monotonic()
      }
    }
  }

  fn open(key: Str) {
    book.turn_to(key)
    on.close()
  }

  <TitledDialog title="Past makes" on.close={on.close()}>
    if @shown is some(id) {
      <tabs.Tabs
        id="past"
        class="boxes"
        aria-label="Boxes"
        items={@boxes}
        selected={id}
        on.select={@chosen = value}
      >
        view label(box) {
          "{book.sheet.stations[box].name} "
          <span class="badge">"{@makes[box].size}"</span>
        }
      </tabs.Tabs>
      <tabs.Panel id="past">
        if @reached.size < @listed.size {
          <p class="hint" role="status">
            "Working out make {@reached.size + 1} of {@listed.size}…"
          </p>
        } else {
          <BoxHistory
            key={id}
            station={book.sheet.stations[id]}
            makes={@listed}
            reached={@reached}
            on.open={open(value)}
            on.use={book.change(it => it.use_rate(id, value))}
          />
        }
      </tabs.Panel>
    } else {
      <p class="hint">"This sheet has no separator, vat, kettle, churn or cave."</p>
    }
  </TitledDialog>
}
