// The button that asks for a suggestion, and draws one only once there's been time to read it.
import icons { Icon }
import ./search

// How long a suggestion has to be on show before a press draws it. Like the times of frames and
// events, it's in milliseconds.
const time_to_read = 500.0

// It's one button throughout, so that it keeps the focus from one suggestion to the next.
pub view SuggestButton() {
  var shown_at: F64? = none

  // A press counts from when it began, however late it's let go or the page hears of it.
  var pressed_at: F64? = none

  task note_when_shown {
    restart on search.suggestion

    loop {
      @shown_at = none
      if search.suggestion is none { return }

      // The first frame paints it, and on a busy page that frame's time may be long past.
      _ = await Window.next_frame()
      @shown_at = await Window.next_frame()

      // A hidden tab has no frames, so the time starts again once it's back in view.
      await Window.wait_for(["visibilitychange"])
    }
  }

  fn note_key(event: KeyEvent) {
    if event.key is not "Enter" | " " { return }

    // The browser would otherwise click again each time that a held key repeats.
    if event.repeat { event.prevent_default() } else { @pressed_at = event.time_stamp }
  }

  fn finish_press(click: PointerEvent) {
    // A screen reader may click with neither a pointer nor a key.
    began = @pressed_at.take() else click.time_stamp
    if search.suggestion is none {
      search.start()
    } else if @shown_at is some(shown) and began - shown >= time_to_read {
      search.accept()
    }
  }

  <button
    class.primary={search.suggestion is not none}
    aria-busy={search.is_running}
    on.pointerdown={@pressed_at = event.time_stamp}
    on.keydown={note_key(event)}
    on.click={finish_press(event)}
  >
    if search.suggestion is none {
      <Icon name={icons.lightbulb}/>"Suggest"
    } else {
      <Icon name={icons.check}/>"Draw it"
    }
  </button>
}
