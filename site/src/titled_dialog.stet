import icons { Icon }
import widgets/dialog

pub view TitledDialog(title: Str, is_wide: Bool = false, on.close, children: view()) {
  <dialog.Dialog class="titled" class.roomy={is_wide} aria-label={title} on.close={on.close()}>
    <header>
      <h2>{title}</h2>
      <button class="ghost icon" aria-label="Close" on.click={on.close()}>
        <Icon name={icons.x}/>
      </button>
    </header>
    <div>children()</div>
  </dialog.Dialog>
}
