import icons { Icon }
import widgets/dialog { Dialog }

pub view TitledDialog(title: Str, on.close, children: view()) {
  <Dialog class="titled" aria-label={title} on.close={on.close()}>
    <div class="stack">
      <div class="row">
        <h2>{title}</h2>
        <button type="button" class="ghost icon end" aria-label="Close" on.click={on.close()}>
          <Icon name={icons.x}/>
        </button>
      </div>
      children()
    </div>
  </Dialog>
}
