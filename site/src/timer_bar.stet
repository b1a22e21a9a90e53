// The time so far, in its five periods, and the buttons that control it.
import icons { Icon }
import widgets/dialog
import ./endings
import ./periods { Second, clock_text, period_count, period_seconds }
import ./timekeeping
import ./timer { Timer }

pub view TimerBar(timer: Timer) {
  elapsed = timer.elapsed(timekeeping.now)
  phase = timer.phase(timekeeping.now)

  <div class="timer">
    <p role="timer"><strong>{clock_text(elapsed)}</strong>" of 10:00"</p>
    <div class="periods" aria-hidden="true">
      for period in 0..period_count {
        seconds = (elapsed - period * period_seconds).clamp(0, period_seconds)
        <div><div style.width="{seconds * 100 / period_seconds}%"></div></div>
      }
    </div>
  </div>
  if phase is :listening | :paused {
    <button
      class="icon"
      aria-label="Pause"
      data-tip="Pause"
      disabled={phase == :paused}
      on.click={timekeeping.pause()}
    >
      <Icon name={icons.pause}/>
    </button>
    <button on.click={await ask_to_end(timer.last_reached(Clock.now()))}>"End"</button>
  }
}

// The timer runs on behind the question, and may even run out, in case she keeps counting.
fn ask_to_end(pressed_at: Second) {
  detail = "Your birds are kept, but it takes all ten minutes to estimate how many were missed."
  if await dialog.confirm(
    "End this count early?",
    detail,
    accept: "End early",
    decline: "Keep counting",
  ) {
    endings.end_early(pressed_at)
  }
}

// Lies over the pad until the count is running.
pub view StartPrompt(timer: Timer) {
  <div class="prompt">
    if timer == :ready {
      <p>"Face north, and let the forest settle."</p>
    } else {
      <p>"Paused. Calls aren't being counted."</p>
    }
    <button class="sun" on.click={timekeeping.run()}>
      <Icon name={icons.play}/>
      if timer == :ready { "Start the count" } else { "Resume" }
    </button>
  </div>
}
