// The notices that answer Undo, Keep and Remove.
import widgets/toasts

// Each takes the place of the last, so the style sheet only has to leave room for one.
pub action show(take text: Text, kind: toasts.Kind = :info) {
  restart if running

  // A toast can only be taken away by its ×. That click comes once the page has been drawn, so the
  // new toast waits for it. If several are asked for meanwhile, the last wins.
  Window.click_match(".toast button", 0)
  await sleep(1ms)
  toasts.show(text, kind: kind)
}
