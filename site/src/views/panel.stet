import icons { Icon }
import widgets/dialog

// A dialog with a title, a line below that, and a button to close it.
pub view Panel(title: Str, subtitle: Str, on.close, children: view()) {
  <dialog.Dialog class="panel light" aria-label={title} on.close={on.close()}>
    <header>
      <hgroup><h2>{title}</h2><p>{subtitle}</p></hgroup>
      <button class="round" aria-label="Close" on.click={on.close()}><Icon name={icons.x}/></button>
    </header>
    children()
  </dialog.Dialog>
}
