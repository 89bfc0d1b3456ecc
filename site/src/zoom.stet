// Whether the browser has zoomed the page.
import browser

// The style sheet forbids a pinch, but a browser can be set to zoom anyway. Then a finger or a pen
// is left to the browser, so that it can bring the buttons back.
pub var is_zoomed = false

task follow_zoom {
  shown = window.visual_viewport else return
  loop {
    @is_zoomed = shown.width < F64(document.document_element.client_width - 1)
    _ = await shown.next_resize()
  }
}
