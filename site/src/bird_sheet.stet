// One bird's calls, and the ways to correct it.
import icons { Icon }
import page { Window }
import widgets/dialog
import ./birds { Bird, birds_in }
import ./count { Call, Count }
import ./notebook
import ./periods { clock_text, minutes_of }
import ./question_card { PairButtons }
import ./revisions
import ./species_search { SpeciesSearch }
import ./stop { Stop }
import ./time_form { TimeForm }
import ./undo_buttons { UndoButtons }

// The sheet is for whichever bird made `call`, so it follows that bird through a merge.
pub view BirdSheet(stop: Stop, call: Int, on.close) {
  var is_searching = false

  // The call whose time is being corrected.
  var retiming: Int? = none
  live heard = birds_in(stop.sightings.count)

  fn identify(bird: Int, name: Text) {
    notebook.change(it => it.keep_at_hand(name))
    revisions.revise(it => it.count.identify(bird, name))
  }

  fn close_form(id: Int) {
    @retiming = none
    Window.focus("time-{id}")
  }

  count = stop.sightings.count
  bird = @heard.first_where(it => it.id == count.bird_of(call)) else return

  <dialog.Dialog
    class="tinted"
    style.--hue={stop.hue_of(bird.first.species)}
    aria-label="Bird {bird.number}"
    on.close={on.close()}
  >
    <div class="title">
      <span class="dot">"{bird.number}"</span>
      <hgroup>
        <h2>{bird.first.species}</h2>
        <p>"Counted in minutes {minutes_of(bird.period())}"</p>
      </hgroup>
      <button class="ghost icon" aria-label="Close" on.click={on.close()}>
        <Icon name={icons.x}/>
      </button>
    </div>
    <h3>"Its calls"</h3>
    <ul class="calls" tabindex="-1">
      for one in bird.calls key one.id {
        if @retiming == one.id {
          <li><TimeForm call={one} timer={stop.timer} on.close={close_form(one.id)}/></li>
        } else {
          <CallRow call={one} is_marked={count.is_marked(one.id)} on.retime={@retiming = one.id}/>
        }
      }
    </ul>
    others = @heard.filter(it => it.id != bird.id and it.first.species == bird.first.species)
    if not others.is_empty() { <h3>"Others of its species"</h3> }
    <ul class="others" tabindex="-1">
      for other in others { <OtherBird count={count} bird={bird} other={other}/> }
    </ul>
    <div class="row">
      <button on.click={@is_searching = true}>"Change species"</button>
      <button
        class="danger ghost"
        on.click={revisions.revise_once(event, it => it.count.remove_bird(bird.id))}
      >
        "Delete bird"
      </button>
      <UndoButtons class="end"/>
    </div>
  </dialog.Dialog>
  if @is_searching {
    <SpeciesSearch on.pick={identify(bird.id, value)} on.close={@is_searching = false}/>
  }
}

view CallRow(call: Call, is_marked: Bool, on.retime) {
  time = clock_text(call.second)

  <li>
    <span>
      <button
        id="time-{call.id}"
        aria-label="Change the time of the call at {time}"
        on.click={if event.click_count <= 1 { on.retime() }}
      >
        <strong>{time}</strong><Icon name={icons.pencil}/>
      </button>
      " {call.spot.text()}"
    </span>
    if call.is_first() {
      <small class="muted">"First heard"</small>
    } else {
      if is_marked { <small class="muted">"Heard over another bird"</small> }
      <button
        aria-label="Split off the call at {time}"
        on.click={revisions.revise_once(event, it => it.count.split(call.id))}
      >
        "Split off"
      </button>
      if not is_marked {
        <button
          aria-label="Remove the call at {time}"
          on.click={revisions.revise_once(event, it => it.count.remove_call(call.id))}
        >
          "Remove"
        </button>
      }
    }
  </li>
}

view OtherBird(count: Count, bird: Bird, other: Bird) {
  <li>
    <span>
      <strong>"Bird {other.number}"</strong>
      <small class="muted">"{bird.meters_to(other)} m off"</small>
    </span>
    if count.can_merge(bird.id, other.id) {
      <PairButtons bird={bird} other={other}/>
    } else {
      <small class="muted"><Icon name={icons.lock}/>" Sang at once, so they stay two"</small>
      <MarkAgain count={count} bird={bird} other={other}/>
    }
  </li>
}

// The button names both times, so that the surveyor can see that they're the calls that she meant.
view MarkAgain(count: Count, bird: Bird, other: Bird) {
  mark = count.next_mark(bird.id, other.id) else return
  (ours, theirs) = (count.calls[mark.one].second, count.calls[mark.other].second)
  label = "Sang at once at {clock_text(min(ours, theirs))} and {clock_text(max(ours, theirs))}"

  <button
    class="again"
    aria-label="{label} with {other.number}"
    on.click={revisions.revise_once(event, it => it.count.mark_at_once(bird.id, other.id))}
  >
    {label}
  </button>
}
