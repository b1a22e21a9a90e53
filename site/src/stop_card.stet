// A stop as it's listed, on the first screen or a survey's.
import icons { Icon }
import locale
import widgets/dialog
import ./diagram { Diagram }
import ./missed
import ./notebook
import ./periods { clock_text }
import ./stop { Stop }
import ./timekeeping

// `children` are any lines to add below its own.
pub view StopCard(id: Str, stop: Stop, children: view()) {
  <li class="tile stop">
    <div class="sky dark thumbnail"><Diagram stop={stop} aria-hidden="true"/></div>
    <div class="about">
      <a href="?stop={id}">{stop.name}</a>
      <small class="muted">{locale.date_time(stop.began)}</small>
      <span>{stop.sightings.count.first_calls().size.with_noun("bird", "birds")}</span>
      <Progress stop={stop}/>
      children()
    </div>
    <button
      class="ghost icon"
      aria-label="Delete {stop.name}"
      on.click={ask_to_remove(id, stop.name)}
    >
      <Icon name={icons.trash_2}/>
    </button>
  </li>
}

view Progress(stop: Stop) {
  live verdict = stop.verdict()

  time = clock_text(stop.timer.elapsed(timekeeping.now))

  match stop.timer.phase(timekeeping.now) {
    :ready => <span class="badge">"Not started"</span>
    :listening => <span class="badge success">"Counting, {time}"</span>
    :paused => <span class="badge warning">"Paused at {time}"</span>
    :lapsed => <span class="badge warning">"Time ran out"</span>
    :ended => if @verdict is :estimated(estimate) {
      <span class="badge">{missed.headline(estimate)}</span>
    } else if stop.timer == :incomplete {
      <span class="badge">"Incomplete"</span>
    } else if not stop.timer.is_full() {
      <span class="badge">"Ended at {time}"</span>
    }
  }
}

action ask_to_remove(id: Text, name: Text) {
  skip if running

  detail = "Its calls, flyovers and notes can't be brought back."
  if await dialog.confirm("Delete {name}?", detail, accept: "Delete", is_destructive: true) {
    notebook.remove_stop(id)
  }
}
