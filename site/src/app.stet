// A make sheet that follows a day's milk and its fat through cream, curd and whey.
import widgets/dialog
import widgets/toasts
import widgets/tooltips
import ./rules/make { Make }
import ./state/book
import ./state/commands
import ./state/leaving
import ./state/pencil
import ./state/typing
import ./views/accounts { Accounts }
import ./views/diagram { Diagram }
import ./views/heading { Heading, Notes }
import ./views/inspector { Inspector }
import ./views/morning { Morning }
import ./views/toolbar { Toolbar }
import ./views/top_bar { TopBar }
import ./views/weigh_in { WeighIn }
import ./views/yields { Yields }

// A sheet's weights can't be brought back once it's deleted, so nothing deletes one without a yes.
claim before book.tear_out(_) { dialog.confirm returned true }

fn listen() {
  typing.listen()
  leaving.listen()
}

view Page() {
  <div class="desk light" on.mount={listen()} on.keydown={commands.press(event)}>
    <TopBar/>
    if not book.is_loading { <OpenSheet key={book.open_key} make={book.worked}/> }
    <dialog.ConfirmDialog/>
    <toasts.ToastList/>
    <tooltips.Tooltips/>
  </div>
}

view OpenSheet(make: Make) {
  <main>
    <aside>
      if pencil.selected is some(id) {
        <Inspector key={id} make={make} id={id}/>
      }
      <div class.set-aside={pencil.selected is not none}><Morning make={make}/></div>
      <Yields make={make}/>
      <p class="hint screen-only">
        "Click a box for its recovery rates. Drag a knob to send its line elsewhere, or click the "
        "knob to split it."
      </p>
    </aside>
    <article class="sheet">
      <Heading sheet={make.sheet}/>
      <Toolbar/>
      <Diagram make={make}/>
      <WeighIn make={make}/>
      <Accounts make={make}/>
      <Notes notes={make.sheet.notes}/>
    </article>
  </main>
}
