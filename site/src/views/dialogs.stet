// What the dialogs have in common.
import icons { Icon }

pub view DialogTitle(text: Str, on.close) {
  <div class="dialog-title">
    <h2>{text}</h2>
    <button class="ghost icon" aria-label="Close" on.click={on.close()}>
      <Icon name={icons.x}/>
    </button>
  </div>
}
