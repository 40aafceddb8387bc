// The page's name, the ways to look at the diagram, and the buttons that act on a whole sheet.
import icons { Icon }
import ../state/book
import ../state/paper { Measure }
import ./book_dialog { BookDialog }
import ./help_dialog { HelpDialog }
import ./past_dialog { PastDialog }
import ./pictures { Picture }
import ./recipe_dialog { RecipeDialog }

type Showing = recipes | book | past | help

pub view TopBar() {
  var showing: Showing? = none

  <header class="screen-only">
    <h1><Picture kind={:product}/><span>"Milk to Cheese " <i>"Flow Sheet"</i></span></h1>
    <Lenses/>
    <Tool
      icon={icons.undo_2}
      caption="Undo"
      disabled={not book.can_undo}
      on.click={book.undo_step()}
    />
    <Tool
      icon={icons.redo_2}
      caption="Redo"
      disabled={not book.can_redo}
      on.click={book.redo_step()}
    />
    <Tool icon={icons.file_plus} caption="New sheet" class="worded" on.click={@showing = :recipes}/>
    <Tool icon={icons.book_open} caption="Make book" class="worded" on.click={@showing = :book}/>
    <Tool icon={icons.chart_line} caption="Past makes" class="worded" on.click={@showing = :past}/>
    <Tool icon={icons.printer} caption="Print" on.click={Window.print()}/>
    <Tool icon={icons.circle_question_mark} caption="Help" on.click={@showing = :help}/>
  </header>
  match @showing {
    some(:recipes) => <RecipeDialog on.close={@showing = none}/>
    some(:book) => <BookDialog on.close={@showing = none}/>
    some(:past) => <PastDialog on.close={@showing = none}/>
    some(:help) => <HelpDialog on.close={@showing = none}/>
    none => {}
  }
}

view Lenses() {
  <div class="lenses">
    <span class="hint">"Follow the"</span>
    <div class="segmented" role="group" aria-label="What a line’s width shows">
      for measure in Measure.all {
        <button
          type="button"
          aria-pressed={paper.measure == measure}
          aria-label="Follow the {measure.name}"
          on.click={paper.follow(measure)}
        >
          {measure.label}
        </button>
      }
    </div>
    <Tool
      icon={icons.scan}
      caption="See it all"
      class="worded"
      aria-pressed={paper.is_fitted}
      on.click={paper.toggle_fit()}
    />
  </div>
}

view Tool(icon: icons.Drawing, caption: Str, ...button) {
  <button type="button" class="ghost tool" aria-label={caption} data-tip={caption} ...>
    <Icon name={icon}/><span class="caption">{caption}</span>
  </button>
}
