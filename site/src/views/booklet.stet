// A dialog on the programme's paper.
import icons { Icon }
import widgets/dialog

pub view Booklet(label: Str, children: view(), on.close) {
  <dialog.Dialog class="booklet light" aria-label={label} on.close={on.close()}>
    <button class="ghost icon close" aria-label="Close" on.click={on.close()}>
      <Icon name={icons.x}/>
    </button>
    <div>children()</div>
  </dialog.Dialog>
}
