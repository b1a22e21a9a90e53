// A finished stop's diagram, which can be wound back and played again.
import icons { Icon }
import ./birds
import ./diagram { Diagram, Legend }
import ./periods { clock_text, count_seconds }
import ./stop { Stop }

// The ten minutes play in twenty seconds.
const frame_length = 100ms
const seconds_a_frame = 3

// A ripple takes about a second, which is this much of the count.
const ripple_seconds = 36

pub view Replay(stop: Stop, on.inspect: Int) {
  var position = count_seconds
  var is_playing = false
  live past = Stop { ..stop, sightings: stop.sightings.as_of(@position) }
  live sounding =
    @past.sightings.count.calls.values().filter(call => @position - call.second < ripple_seconds)

  task play {
    run while @is_playing

    if @position == count_seconds { @position = 0 }
    while @position < count_seconds {
      await sleep(frame_length)
      @position = min(@position + seconds_a_frame, count_seconds)
    }

    @is_playing = false
  }

  <figure class="sky dark">
    <Diagram
      stop={@past}
      sounding={@sounding}
      circled={birds.in_question(stop.sightings.count)}
      role="img"
      aria-label="Where each bird was heard"
      on.inspect={on.inspect(value)}
    />
    if @position < count_seconds { <p class="as-of">"As of {clock_text(@position)}"</p> }
    <Legend/>
    <div class="controls screen-only">
      <button on.click={@is_playing = not @is_playing}>
        if @is_playing {
          <Icon name={icons.pause}/>"Pause"
        } else {
          <Icon name={icons.play}/>"Replay"
        }
      </button>
      <input
        type="range"
        aria-label="Time in the count"
        aria-valuetext={clock_text(@position)}
        min="0"
        max={count_seconds}
        value={edit @position}
        on.input={@is_playing = false}
      />
    </div>
  </figure>
}
