// Keyboard shortcuts, for someone who's working through a recording at a desk.
import widgets/shortcuts { Command }
import ./birds { open_questions }
import ./count { Count }
import ./notebook
import ./revisions

pub type Action = same_bird | sang_at_once | different_bird | undo | redo

pub const commands: List<Command<Action>> = [
  Command { id: :same_bird, label: "Same bird as the nearest", keys: "s" },
  Command { id: :sang_at_once, label: "Sang at once with the nearest", keys: "a" },
  Command { id: :different_bird, label: "A different bird", keys: "d" },
  Command { id: :undo, label: "Undo", keys: "mod+z" },
  Command { id: :redo, label: "Redo", keys: "mod+shift+z" },
]

pub fn run(chosen: Action) {
  match chosen {
    :same_bird => answer((edit count, bird, nearest) => count.merge(bird, nearest))
    :sang_at_once => answer((edit count, bird, nearest) => count.mark_at_once(bird, nearest))
    :different_bird => answer((edit count, bird, _) => count.confirm(bird))
    :undo => revisions.step_back()
    :redo => revisions.step_forward()
  }
}

// Answers the question that's showing, if there is one.
fn answer(decide: fn(edit Count, Int, Int)) {
  revisions.revise(it => {
    questions = open_questions(it.count)
    question = questions.first() else return
    decide(edit it.count, question.bird.id, question.candidates[0].id)
  })
}

pub view KeyHelp() {
  <details class="wide-only">
    <summary>"Using a keyboard"</summary>
    <p class="muted">
      "Tab to the pad. Left and Right turn, Up and Down set the distance, and Enter records a call."
    </p>
    <shortcuts.Sheet commands={commands}/>
  </details>
}
