// A sheet of paper that's laid over the desk.
import icons { Icon }
import widgets/dialog

pub view Handout(title: Str, children: view(), on.close) {
  <dialog.Dialog class="handout light" aria-label={title} on.close={on.close()}>
    <header>
      <h2>{title}</h2>
      <button class="ghost icon" aria-label="Close" on.click={on.close()}>
        <Icon name={icons.x}/>
      </button>
    </header>
    children()
  </dialog.Dialog>
}
