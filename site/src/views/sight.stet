// On a small screen, this keeps the focus in the window and out from behind the cliff. With the
// style sheet's scroll padding, the browser sees to that for Tab. But it doesn't scroll when the
// focus falls to a panel, or when a press moves the control that has it.
import browser

// These are the windows in which the desk scrolls with the page: style.css's Upright and Sideways
// layouts. The limits are repeated from there, so change both together.
const small_screen = "(max-width: 860px), (max-height: 599px)"

var is_button_down = false

pub fn watch_focus() {
  // Scrolling in the middle of a press would take the control from under the pointer.
  document.on_focusin(_ => if not @is_button_down { reveal_focus() })
  document.on_mousedown(_ => @is_button_down = true)
  document.on_mouseup(_ => {
    @is_button_down = false
    reveal_control()
  })

  // A click may move things. But one on the stages' tabs isn't heard here.
  document.on_click(_ => reveal_control())
}

// A press on a panel's text gives the panel the focus, which is no reason to scroll.
fn reveal_control() {
  if document.query_selector(":is(button, input):focus") is not none { reveal_focus() }
}

action reveal_focus() {
  restart if running

  await next_draw()
  if hidden_focus() is some(focused) { focused.scroll_into_view(block: :nearest) }
}

// Scrolls to some controls. If that hides the focus, then it goes to the first of them.
pub action show_controls(selector: Str) {
  restart if running

  await next_draw()
  controls = document.query_selector(selector) else return
  controls.scroll_into_view(block: :nearest)
  if hidden_focus() is none { return }
  if controls.query_selector("input")?.as<HTMLElement>() is some(first) { first.focus() }
}

// What has the focus in the desk or the evidence, unless all of it can be seen.
fn hidden_focus() -> Element? {
  if not Window.matches_media(small_screen) { return none }
  focused = try document.query_selector(":is(aside, .evidence) :focus")
  box = focused.get_bounding_client_rect()
  cliff = document.element("div.plate").get_bounding_client_rect()
  ceiling = if box.left < cliff.right { max(cliff.bottom, 0.0) } else { 0.0 }
  if box.top < ceiling or box.bottom > F64(window.inner_height) { focused } else { none }
}
