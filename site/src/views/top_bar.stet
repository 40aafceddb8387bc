// The page's name, and the buttons that act on a whole sheet.
import icons { Icon }
import ../state/book
import ./book_dialog { BookDialog }
import ./pictures { Picture }
import ./recipe_dialog { RecipeDialog }

type Showing = recipes | book

pub view TopBar() {
  var showing: Showing? = none

  <header>
    <h1><Picture kind={:product}/><span>"Milk to Cheese " <i>"Flow Sheet"</i></span></h1>
    <BarButton
      icon={icons.undo_2}
      caption="Undo"
      disabled={not book.can_undo}
      on.click={book.undo_step()}
    />
    <BarButton
      icon={icons.redo_2}
      caption="Redo"
      disabled={not book.can_redo}
      on.click={book.redo_step()}
    />
    <BarButton icon={icons.file_plus} caption="New sheet" on.click={@showing = :recipes}/>
    <BarButton icon={icons.book_open} caption="Make book" on.click={@showing = :book}/>
  </header>
  match @showing {
    some(:recipes) => <RecipeDialog on.close={@showing = none}/>
    some(:book) => <BookDialog on.close={@showing = none}/>
    none => {}
  }
}

view BarButton(icon: icons.Drawing, caption: Str, ...button) {
  <button type="button" class="ghost" aria-label={caption} ...>
    <Icon name={icon}/><span class="caption">{caption}</span>
  </button>
}
