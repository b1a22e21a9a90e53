// The screen of one stop.
import ./bird_sheet { BirdSheet }
import ./counting { Counting }
import ./endings
import ./inspection { inspection }
import ./keys { keyboard }
import ./lapsed { Lapsed }
import ./notebook
import ./results { Results }
import ./screen_header { ScreenHeader }
import ./stop { Stop }
import ./survey_book
import ./timekeeping
import ./timer_bar { TimerBar }

pub view StopScreen(id: Text, stop: Stop) {
  live phase = stop.timer.phase(timekeeping.now)
  live sheet = inspection(stop.sightings.count)

  // A lapsed count shows no birds, so nothing that a key did to them would be seen.
  live keys = keyboard(@phase != :lapsed)

  <main class="screen" on.keydown={@keys.press(event)} on.focusin={@keys.notice_focus(event)}>
    <ScreenHeader
      name={stop.name}
      name_label="Stop name"
      rename_tip="Rename this stop"
      parent={survey_book.survey_of_open_stop}
      on.rename={notebook.change(it => it.name = copy value)}
    >
      if stop.timer.has_ended() {
        <button
          class="primary screen-only"
          inert={endings.has_just_ended}
          on.click={notebook.add_stop(survey_book.survey_of_open_stop?.id)}
        >
          "New stop"
        </button>
      } else {
        <TimerBar timer={stop.timer}/>
      }
    </ScreenHeader>
    // What's inert loses the focus, so this holds only what's new when the time runs out.
    <div inert={endings.has_just_ended}>
      match @phase {
        :lapsed => <Lapsed/>
        :ended => <Results id={id} stop={stop} on.inspect={@sheet.open(value)}/>
        else => <Counting stop={stop} on.inspect={@sheet.open(value)}/>
      }
    </div>
    if @sheet.call is some(call) {
      <BirdSheet stop={stop} call={call} on.close={@sheet.close()}/>
    }
  </main>
}
