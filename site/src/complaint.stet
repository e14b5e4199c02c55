// Tells the player that a link leads nowhere.
import browser
import widgets/toasts

// A link may be opened in a tab that's out of sight, where a toast would go unread. Such a tab has
// no frames.
pub action show(reason: Text) {
  restart if running

  _ = await Window.next_frame()
  toasts.show(reason, kind: :error, duration: 15s)
}
