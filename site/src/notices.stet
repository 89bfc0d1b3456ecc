// The notices that answer Undo, Keep and Remove.
import browser
import widgets/toasts

// Each takes the place of the last, so the style sheet only has to leave room for one.
pub action show(take text: Text, kind: toasts.Kind = :info) {
  restart if running

  // Toasts can only be taken away by their ×. Several may be asked for in one frame, before any has
  // its ×, so this lets the last of those win.
  await sleep(1ms)
  if document.query_selector(".toast button")?.as<HTMLElement>() is some(dismiss) {
    await dismiss.click()
  }

  toasts.show(text, kind: kind)
}
