// The diagram as something to tap.
import ./birds
import ./diagram { Diagram }
import ./plot { Point, half_width }
import ./spot { Spot }
import ./stop { Stop }
import ./timekeeping

pub view Pad(stop: Stop, on.tap: Spot) {
  // Where the arrow keys have aimed. It's drawn only while they're in use.
  var aim = Spot { bearing: 0, meters: 25 }
  var is_aiming = false

  // Where a finger came down, or a mouse was let go. The click that follows is only near there.
  var contact: PointerEvent? = none
  var last_tap: PointerEvent? = none
  live in_question = birds.in_question(stop.sightings.count)
  live elapsed = stop.timer.elapsed(timekeeping.now)
  live just_heard = stop.sightings.count.calls.values().filter(call => @elapsed - call.second <= 2)

  fn press(event: KeyEvent) {
    match event.key {
      "ArrowLeft" => @aim = @aim.moved(-15, 0)
      "ArrowRight" => @aim = @aim.moved(15, 0)
      "ArrowUp" => @aim = @aim.moved(0, 5)
      "ArrowDown" => @aim = @aim.moved(0, -5)
      "Enter" => if @is_aiming and not event.repeat { on.tap(@aim) }
      else => return
    }

    @is_aiming = true
    event.prevent_default()
  }

  fn click(event: PointerEvent) {
    @is_aiming = false
    tap = @contact.take() else event
    if @last_tap is some(first) and is_double_tap(first, tap) { return }
    @last_tap = tap
    if spot_under(tap) is some(spot) { on.tap(spot) }
  }

  fn leave() {
    @is_aiming = false
    @last_tap = none
  }

  // This hears a click and not a press, so a finger that scrolls the page records nothing.
  <div
    class="pad"
    role="slider"
    aria-valuemin="0"
    aria-valuemax="359"
    aria-valuenow={@aim.bearing}
    aria-valuetext={@aim.text()}
    aria-label="Tap pad"
    tabindex="0"
    on.pointerdown={@contact = event}
    on.pointerup={if not event.touch { @contact = event }}
    on.click={click(event)}
    on.keydown={press(event)}
    on.blur={leave()}
  >
    <Diagram stop={stop} sounding={@just_heard} circled={@in_question} aria-hidden="true">
      if @is_aiming {
        at = plot.point_of(@aim)
        <line class="aim" x2={at.x} y2={at.y}/>
        <circle class="aim" cx={at.x} cy={at.y} r="15"/>
      }
    </Diagram>
  </div>
  <p class="readout">
    if @is_aiming { {@aim.text()} }
  </p>
}

// A finger seldom lands twice on the same pixels, so it gets more room than a mouse.
fn is_double_tap(first: PointerEvent, second: PointerEvent) -> Bool {
  pixels_apart = (second.x - first.x).hypot(second.y - first.y)
  second.time_stamp - first.time_stamp < 500.0
    and pixels_apart <= if second.touch { 20.0 } else { 5.0 }
}

fn spot_under(event: PointerEvent) -> Spot? {
  scale = 2.0 * half_width / event.width
  plot.spot_at(Point { x: event.x * scale - half_width, y: event.y * scale - half_width })
}
