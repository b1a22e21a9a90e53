// Asks whether a call came from a bird that's already been counted. It never blocks the pad, since
// the birds won't wait for an answer.
import ./birds { Bird, open_questions }
import ./periods { clock_text }
import ./revisions
import ./stop { Stop }

pub view QuestionCard(stop: Stop) {
  live questions = open_questions(stop.sightings.count)

  question = @questions.first() else return
  bird = question.bird

  <section
    class="question tinted"
    style.--hue={stop.hue_of(bird.first.species)}
    aria-label="Question"
  >
    <h2><span class="dot">"{bird.number}"</span><span>"Same {bird.first.species}?"</span></h2>
    <ul>
      for candidate in question.candidates { <Candidate bird={bird} candidate={candidate}/> }
    </ul>
    <footer>
      <small class="muted">
        "Counts as new for now."
        if @questions.size > 1 { " {@questions.size - 1} more to answer." }
      </small>
      <button on.click={revisions.revise_once(event, it => it.count.confirm(bird.id))}>
        "A different bird"
      </button>
    </footer>
  </section>
}

view Candidate(bird: Bird, candidate: Bird) {
  <li>
    <span class="evidence">
      <strong>"Bird {candidate.number}"</strong>
      ", {bird.meters_to(candidate)} m off"
      <small class="muted">"last heard at {clock_text(candidate.last_call().second)}"</small>
    </span>
    <PairButtons bird={bird} other={candidate}/>
  </li>
}

// The two things that can be said of a pair of birds.
pub view PairButtons(bird: Bird, other: Bird) {
  <button
    class="primary"
    aria-label="Same bird as {other.number}"
    on.click={revisions.revise_once(event, it => it.count.merge(bird.id, other.id))}
  >
    "Same bird"
  </button>
  <button
    aria-label="Sang at once with {other.number}"
    on.click={revisions.revise_once(event, it => it.count.mark_at_once(bird.id, other.id))}
  >
    "Sang at once"
  </button>
}
