// The line below the clock, which has the hint, the answers in words and Take it back.
import ../state/controls
import ../state/double_press
import ../state/message

pub view MessageLine() {
  // If the page scrolled any sooner, a press or its second half would land on something else.
  task show_answer {
    run while message.has_answer_to_show and double_press.is_settled

    Window.scroll_into_view("message")
    message.note_answer_shown()
  }

  <p id="message" role="status" tabindex="-1" class.offering={message.offered is not none}>
    {message.text}
    if message.offered is not none {
      <button on.click={controls.take_back()}>"Take it back"</button>
    }
  </p>
}

// The focus goes to the line and not to its button, so that a second Enter is harmless.
pub fn focus_any_offer() {
  if message.offered is not none { Window.focus("message") }
}
