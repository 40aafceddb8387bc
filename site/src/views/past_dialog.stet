// Past makes, with a tab for each box that has a rate to learn.
import widgets/tabs
import ../rules/links { Id }
import ../rules/past
import ../state/book
import ./box_history { BoxHistory }
import ./titled_dialog { TitledDialog }

// Unless it's opened from a box's card, it starts at the first box that has any makes.
pub view PastDialog(from_box: Id? = none, on.close) {
  var chosen = from_box

  live boxes = past.covered(book.sheet)
  live makes = Map.of(@boxes, id => (id, past.makes(book.saved, book.sheet, book.sheet.stations[id])))
  live shown = @boxes.first_where(id => id == @chosen)
    else @boxes.first_where(id => not @makes[id].is_empty())
    else @boxes.first()

  fn open(key: Str) {
    book.turn_to(key)
    on.close()
  }

  <TitledDialog title="Past makes" on.close={on.close()}>
    if @shown is some(id) {
      <tabs.Tabs
        id="past"
        class="boxes"
        aria-label="Boxes"
        items={@boxes}
        selected={id}
        on.select={@chosen = value}
      >
        view label(box) {
          "{book.sheet.stations[box].name} "
          <span class="badge">"{@makes[box].size}"</span>
        }
      </tabs.Tabs>
      <tabs.Panel id="past">
        <BoxHistory key={id} station={book.sheet.stations[id]} makes={@makes[id]} on.open={open(value)} on.use={book.change(it => it.use_rate(id, value))}/>
      </tabs.Panel>
    } else {
      <p class="hint">"This sheet has no separator, vat, kettle, churn or cave."</p>
    }
  </TitledDialog>
}
