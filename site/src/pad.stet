// The diagram as something to tap.
import ./birds
import ./diagram { Diagram }
import ./plot { Point, half_width }
import ./spot { Spot }
import ./stop { Stop }
import ./survey

pub view Pad(stop: Stop, on.tap: Spot) {
  live elapsed = stop.timer.elapsed(survey.now)
  live just_heard = stop.sightings.count.calls.values().filter(call => @elapsed - call.second <= 2)

  // This hears a click and not a press, so a finger that scrolls the page records nothing.
  <Diagram
    stop={stop}
    sounding={@just_heard}
    circled={birds.in_question(stop.sightings.count)}
    class="pad"
    role="application"
    aria-label="Tap pad"
    tabindex="0"
    on.click={if spot_under(event) is some(spot) { on.tap(spot) }}
  />
}

fn spot_under(event: PointerEvent) -> Spot? {
  scale = 2.0 * half_width / event.width
  plot.spot_at(Point { x: event.x * scale - half_width, y: event.y * scale - half_width })
}
