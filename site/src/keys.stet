// Keyboard shortcuts, for someone who's working through a recording at a desk.
import page { Window }
import widgets/shortcuts { Command }
import ./birds { open_questions }
import ./count { Count }
import ./revisions

type Action = same_bird | sang_at_once | different_bird | undo | redo

const commands: List<Command<Action>> = [
  Command { id: :same_bird, label: "Same bird as the nearest", keys: "s" },
  Command { id: :sang_at_once, label: "Sang at once with the nearest", keys: "a" },
  Command { id: :different_bird, label: "A different bird", keys: "d" },
  Command { id: :undo, label: "Undo", keys: "mod+z" },
  Command { id: :redo, label: "Redo", keys: "mod+shift+z" },
]

// Runs the shortcuts while `is_on` holds, but never for a key that's meant for a field. The screen
// passes on its keydown and focusin events.
//
// The focus alone can't tell whether she's typing. A field may go when the time runs out, and she
// may type on without looking. So typing lasts until she clicks, touches, presses Tab or moves the
// focus to something else.
pub helper keyboard(is_on: Bool) {
  var listener = shortcuts.Listener()
  var is_typing = false

  pub fn press(event: KeyEvent) {
    if @is_typing and not event.in_text_field {
      if event.key == "Tab" { @is_typing = false }
      return
    }

    // A key that's held down mustn't answer every question that's waiting.
    if is_on and not event.repeat and @listener.press(event, commands) is some(chosen) {
      run(chosen)
    }
  }

  pub fn notice_focus(event: BasicEvent) {
    // The screen itself gets the focus when a field goes, and that doesn't end her typing.
    if not event.target_is_self { @is_typing = is_in_field() }
  }

  task notice_typing_end {
    run while @is_typing

    // A click counts as well as its press, since the focus moves between them.
    loop {
      await Window.wait_for(["pointerdown", "click"])
      @is_typing = is_in_field()
    }
  }
}

fn is_in_field() -> Bool {
  not Window.find(":is(input:not([type=range]), textarea, select):focus", "").is_empty()
}

fn run(chosen: Action) {
  match chosen {
    :same_bird => answer((edit count, bird, nearest) => count.merge(bird, nearest))
    :sang_at_once => answer((edit count, bird, nearest) => count.mark_at_once(bird, nearest))
    :different_bird => answer((edit count, bird, _) => count.confirm(bird))
    :undo => revisions.step_back()
    :redo => revisions.step_forward()
  }
}

// Answers the question that's showing, if there is one.
fn answer(decide: fn(edit Count, Int, Int)) {
  revisions.revise(it => {
    questions = open_questions(it.count)
    question = questions.first() else return
    decide(edit it.count, question.bird.id, question.candidates[0].id)
  })
}

pub view KeyHelp() {
  <details class="wide-only">
    <summary>"Using a keyboard"</summary>
    <p class="muted">
      "Tab to the pad. Left and Right turn, Up and Down set the distance, and Enter records a call."
    </p>
    <shortcuts.Sheet commands={commands}/>
  </details>
}
