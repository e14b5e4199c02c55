// The small dialogs, and what the larger ones have in common.
import icons { Icon }
import widgets/dialog { AlertDialog }

pub view DialogTitle(text: Str, on.close) {
  <div class="dialog-title">
    <h2>{text}</h2>
    <button class="ghost icon" aria-label="Close" on.click={on.close()}>
      <Icon name={icons.x}/>
    </button>
  </div>
}

// It's modal, so that nobody goes on playing a dam that's about to be replaced.
pub view Freezing(share: F64, on.cancel) {
  <AlertDialog class="freezing" aria-label="Freezing a new dam" on.close={on.cancel()}>
    <h2>"Freezing a new dam…"</h2>
    <p class="muted">"Laying the words, and making sure that there’s a safe way through."</p>
    <progress aria-label="Progress" max="1" value={share}></progress>
    <button on.click={on.cancel()}>"Cancel"</button>
  </AlertDialog>
}

// This is modal for the same reason.
pub view Checking(on.cancel) {
  <AlertDialog class="checking" aria-label="Checking the dam" on.close={on.cancel()}>
    <h2>"Checking the dam…"</h2>
    <p class="muted">"Making sure that there’s a safe way through."</p>
    <button on.click={on.cancel()}>"Cancel"</button>
  </AlertDialog>
}
