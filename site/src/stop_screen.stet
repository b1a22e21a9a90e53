// The screen of one stop.
import page { Window }
import widgets/shortcuts
import ./bird_sheet { BirdSheet }
import ./counting { Counting }
import ./endings
import ./keys
import ./notebook
import ./results { Results }
import ./screen_header { ScreenHeader }
import ./stop { Stop }
import ./survey_book
import ./survey_picker { SurveyPicker }
import ./timekeeping
import ./timer_bar { TimerBar }

pub view StopScreen(id: Text, stop: Stop) {
  // A call of the bird whose sheet is open.
  var inspected: Int? = none
  live inspected_bird = if @inspected is some(call) {
    stop.sightings.count.bird_of(call)
  } else {
    none
  }

  live bird_total = stop.sightings.count.first_calls().size
  var last_bird_total = 0
  var listener = shortcuts.Listener()

  // Whether the keys are meant for a field. That outlasts one that goes when the time runs out,
  // which leaves the focus on the screen itself, since she may type on without looking.
  var is_typing = false

  task notice_typing_end {
    run while @is_typing

    // A click counts as well as its press, since the focus moves between them.
    loop {
      await Window.wait_for(["pointerdown", "click"])
      @is_typing = is_in_field()
    }
  }

  fn press(event: KeyEvent) {
    if @is_typing and not event.in_text_field {
      if event.key == "Tab" { @is_typing = false }
      return
    }

    // A lapsed count shows no birds, so nothing that a key did to them would be seen.
    if stop.timer.phase(timekeeping.now) == :lapsed { return }

    // A key that's held down mustn't answer every question that's waiting.
    if not event.repeat and @listener.press(event, keys.commands) is some(chosen) {
      keys.run(chosen)
    }
  }

  task close_sheet_of_deleted_bird {
    run while @inspected is some(call) and not stop.sightings.count.calls.has(call)

    @inspected = none
  }

  // If the bird has another first call, but none was merged or split, a time has changed. The sheet
  // goes by the new one, so that it stays with the bird if the old one is split off or removed.
  task follow_first_call {
    restart on @inspected_bird, @bird_total

    if replace(edit @last_bird_total, @bird_total) == @bird_total { @inspected = @inspected_bird }
  }

  <main
    class="screen"
    on.keydown={press(event)}
    on.focusin={if not event.target_is_self { @is_typing = is_in_field() }}
  >
    <ScreenHeader
      name={stop.name}
      name_label="Stop name"
      rename_tip="Rename this stop"
      parent={survey_book.survey_of_open_stop}
      on.rename={notebook.change(it => it.name = copy value)}
    >
      if stop.timer.has_ended() {
        <button
          class="primary screen-only"
          inert={endings.has_just_ended}
          on.click={notebook.add_stop(survey_book.survey_of_open_stop?.id)}
        >
          "New stop"
        </button>
      } else {
        <TimerBar timer={stop.timer}/>
      }
    </ScreenHeader>
    // What's inert loses the focus, so this holds only what's new when the time runs out.
    <div inert={endings.has_just_ended}>
      match stop.timer.phase(timekeeping.now) {
        :lapsed => <Lapsed/>
        :ended => <Results id={id} stop={stop} on.inspect={@inspected = value}/>
        else => <Counting stop={stop} on.inspect={@inspected = value}/>
      }
    </div>
    if @inspected is some(call) {
      <BirdSheet stop={stop} call={call} on.close={@inspected = none}/>
    }
  </main>
}

fn is_in_field() -> Bool {
  not Window.find(":is(input:not([type=range]), textarea, select):focus", "").is_empty()
}

view Lapsed() {
  harm = "Minutes that nobody listened to would look quiet, and make the estimate of missed birds too low."

  <section class="card stack lapsed">
    <h2>"Did you listen for all ten minutes?"</h2>
    if endings.was_back_by_the_end {
      <p>"This page seems to have been closed or asleep for part of the count. {harm}"</p>
      <div class="row">
        <button on.click={endings.end_as_full()}>"Yes, all ten minutes"</button>
        <button on.click={endings.end_as_incomplete()}>"No, I missed some"</button>
      </div>
    } else {
      <p>"The time ran out while this page was closed or asleep. {harm}"</p>
      <div class="row">
        <button on.click={endings.end_as_full()}>"Yes, to the end"</button>
        <button on.click={endings.end_at_last_record()}>"No, I stopped early"</button>
      </div>
    }
    <SurveyPicker/>
  </section>
}
