// What the surveyor works with during the ten minutes.
import widgets/toasts
import ./birds { Bird, birds_in }
import ./pad { Pad }
import ./periods { clock_text }
import ./question_card { QuestionCard }
import ./species_picker { SpeciesPicker }
import ./spot { Spot }
import ./stop { Stop }
import ./survey
import ./timer_bar { StartPrompt }
import ./undo_buttons { UndoButtons }

pub view Counting(stop: Stop) {
  var picked: Text? = none
  live heard = birds_in(stop.sightings.count)

  fn record(spot: Spot) {
    second = stop.timer.second(Clock.now()) else return
    species = copy (@picked else return toasts.show("Pick a species first, and then tap its call."))
    survey.revise(it => it.count.hear(species, second, spot))
  }

  <div class="counting">
    <SpeciesPicker stop={stop} picked={edit @picked}/>
    <div class="sky dark">
      <Pad stop={stop} on.tap={record(value)}/>
      if stop.timer is not :running(_) { <StartPrompt timer={stop.timer}/> }
      <UndoButtons class="corner left"/>
    </div>
    <div class="stack">
      <QuestionCard stop={stop}/>
      <p class="latest" role="status">{describe_latest(@heard)}</p>
      <Tally stop={stop} heard={@heard}/>
    </div>
  </div>
}

fn describe_latest(heard: [Bird]) -> Text {
  bird = heard.max_by(it => it.last_call().id)
    else return "Pick a species, and then tap where it's calling from. You're at the center."
  call = bird.last_call()
  which = if call.is_first() { "Bird {bird.number}" } else { "Bird {bird.number} again" }
  "{which}: {call.species}, {call.spot.text()}, at {clock_text(call.second)}."
}

view Tally(stop: Stop, heard: [Bird]) {
  if heard.is_empty() { return }
  <section class="tally">
    <h2>"{heard.size.with_noun("bird", "birds")} so far"</h2>
    <ul>
      for name in stop.species {
        birds = heard.filter(bird => bird.first.species == name)
        if birds.is_empty() { continue }
        <li class="tinted" style.--hue={stop.hue_of(name)}>
          <span class="name">{name}</span>
          for bird in birds { <span class="dot">"{bird.number}"</span> }
        </li>
      }
    </ul>
  </section>
}
