// Asks for a call's new time, in the place of its row on the bird's sheet.
import ./count { Call }
import ./periods { Second, clock_text, parse_clock }
import ./revisions
import ./timer { Timer }

pub view TimeForm(call: Call, timer: Timer, on.close) {
  var typed = ""

  // The last time that was allowed when one was refused. It doesn't follow a running timer, or a
  // screen reader would repeat the refusal every second.
  var refused_at: Second? = none

  fn confirm() {
    if parse_clock(@typed) is some(second) and revisions.correct_time(call.id, second) {
      on.close()
    } else {
      @refused_at = timer.last_reached(Clock.now())
    }
  }

  // Escape would otherwise close the sheet too.
  <form on.submit={confirm()} on.keydown.escape.prevent={on.close()}>
    <label for="new-time">"New time for the call at {clock_text(call.second)}"</label>
    <div class="entry">
      <input
        id="new-time"
        inputmode="numeric"
        autocomplete="off"
        autofocus
        placeholder="m:ss"
        aria-describedby="new-time-hint"
        aria-invalid={@refused_at is not none}
        value={edit @typed}
        on.input={@refused_at = none}
      />
      <button class="primary">"Set time"</button>
      <button type="button" on.click={if event.click_count <= 1 { on.close() }}>
        "Cancel"
      </button>
    </div>
    if @refused_at is some(last) {
      <p class="danger" role="alert">"Enter a time from 0:00 to {clock_text(last)}."</p>
    }
    <small id="new-time-hint" class="muted">"Type 155 for 1:55, or 45 for 0:45."</small>
  </form>
}
