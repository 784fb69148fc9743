// The frame that the Notebook, Glazes and the help share.
import icons { Icon }
import widgets/dialog { Dialog }

// Any `actions` go in the header, between the title and Close.
pub view LeafDialog(title: Str, on.close, actions: view(), children: view(), ...Dialog) {
  <Dialog class="leaf" aria-label={title} on.close={on.close()} ...>
    <header>
      <h2>{title}</h2>
      actions()
      <button class="ghost icon" aria-label="Close" on.click={on.close()}>
        <Icon name={icons.x}/>
      </button>
    </header>
    children()
  </Dialog>
}
