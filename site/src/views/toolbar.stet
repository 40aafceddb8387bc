// The row of boxes that can be added to the sheet.
import ../rules/kinds { Kind }
import ../state/pencil
import ./pictures { Picture }

pub view Toolbar() {
  <div class="toolbar screen-only" role="group" aria-label="Add a box">
    <span class="hint">"Add"</span>
    for kind in Kind.all {
      <button
        type="button"
        class="ghost"
        aria-label="Add {kind.label}"
        data-tip={kind.purpose}
        on.click={pencil.add(kind)}
      >
        <Picture kind={kind}/>{kind.label}
      </button>
    }
  </div>
}
