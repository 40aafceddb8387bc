// The choice of a recipe for a new sheet.
import ../rules/kinds { Kind }
import ../rules/recipes { Recipe }
import ../state/book
import ./pictures { Picture }
import ./titled_dialog { TitledDialog }

table emblem(recipe: Recipe) -> Kind {
  :tomme    => :churn
  :two_vats => :vat
  :grana    => :cave
  :kitchen  => :kettle
  :blank    => :tank
}

pub view RecipeDialog(on.close) {
  fn start(recipe: Recipe) {
    book.start_recipe(recipe)
    on.close()
  }

  <TitledDialog title="Start a new sheet" on.close={on.close()}>
    <p class="hint">"Any sheet that you’ve written on stays in the make book."</p>
    <div class="recipes">
      for recipe in Recipe.all {
        <button type="button" aria-label={recipe.title} on.click={start(recipe)}>
          <Picture kind={emblem(recipe)}/>
          <strong>{recipe.title}</strong>
          <span class="hint">{recipe.summary}</span>
        </button>
      }
    </div>
  </TitledDialog>
}
