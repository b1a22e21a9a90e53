// What the surveyor works with during the ten minutes.
import icons { Icon }
import widgets/toasts
import ./birds { Bird, birds_in }
import ./flyover_table { FlyoverTable }
import ./keys { KeyHelp }
import ./pad { Pad }
import ./periods { clock_text }
import ./question_card { QuestionCard }
import ./revisions
import ./species_picker { SpeciesPicker }
import ./spot { Spot, compass_point }
import ./stop { Flyover, Stop }
import ./survey_picker { SurveyPicker }
import ./timer_bar { StartPrompt }
import ./undo_buttons { UndoButtons }
import ./unsaved_warning { UnsavedWarning }

pub view Counting(stop: Stop, on.inspect: Int) {
  var picked: Text? = none
  var is_flyover = false
  live heard = birds_in(stop.sightings.count)

  fn record(spot: Spot) {
    second = stop.timer.second(Clock.now()) else return
    species = copy (@picked else return toasts.show("Pick a species first, and then tap its call."))
    if @is_flyover {
      revisions.revise(it => it.flyovers.push(Flyover { species, second, heading: spot.bearing }))

      // This is for one tap only, since a switch that's left on would turn calls into flyovers.
      @is_flyover = false
    } else {
      revisions.revise(it => it.count.hear(species, second, spot))
    }
  }

  <div class="counting">
    <SpeciesPicker stop={stop} picked={edit @picked}/>
    <div class="sky dark">
      <Pad stop={stop} on.tap={record(value)}/>
      <button
        class="corner right"
        class.sun={@is_flyover}
        aria-pressed={@is_flyover}
        on.click={@is_flyover = not @is_flyover}
      >
        <Icon name={icons.chevrons_up}/>
        "Flyover"
      </button>
      if @is_flyover { <p class="hint">"Tap the way it's flying."</p> }
      if stop.timer is not :running(_) { <StartPrompt timer={stop.timer}/> }
      <UndoButtons class="corner left"/>
    </div>
    <div class="stack">
      <QuestionCard stop={stop}/>
      <UnsavedWarning/>
      <p class="latest" role="status">{describe_latest(@heard, stop.sightings.flyovers)}</p>
      <Tally stop={stop} heard={@heard} on.inspect={on.inspect(value)}/>
      if not stop.sightings.flyovers.is_empty() { <FlyoverTable sightings={stop.sightings}/> }
      <SurveyPicker/>
      <KeyHelp/>
    </div>
  </div>
}

fn describe_latest(heard: [Bird], flyovers: [Flyover]) -> Text {
  if flyovers.last() is some(last) and heard.all(it => it.last_call().second < last.second) {
    heading = compass_point(last.heading)
    return "Flyover: {last.species}, heading {heading}, at {clock_text(last.second)}."
  }

  bird = heard.max_by(it => it.last_tapped().id)
    else return "Pick a species, and then tap where it's calling from. You're at the center."
  call = bird.last_tapped()
  which = if call.is_first() { "Bird {bird.number}" } else { "Bird {bird.number} again" }
  "{which}: {call.species}, {call.spot.text()}, at {clock_text(call.second)}."
}

view Tally(stop: Stop, heard: [Bird], on.inspect: Int) {
  if heard.is_empty() { return }
  <section class="tally">
    <hgroup>
      <h2>"{heard.size.with_noun("bird", "birds")} so far"</h2>
      <p>"Tap a number to correct a bird, or to mark two as singing at once."</p>
    </hgroup>
    <ul>
      for name in stop.species {
        birds = heard.filter(bird => bird.first.species == name)
        if birds.is_empty() { continue }
        <li class="tinted" style.--hue={stop.hue_of(name)}>
          <span class="name">{name}</span>
          for bird in birds {
            <button class="dot" aria-label="Open bird {bird.number}" on.click={on.inspect(bird.id)}>
              "{bird.number}"
            </button>
          }
        </li>
      }
    </ul>
  </section>
}
