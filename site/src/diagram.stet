// The round map of a stop, which is both the pad that's tapped and the diagram in its results.
import ./birds { Bird, birds_in }
import ./count { Call }
import ./plot { Point, half_width, point_of, radius_of, toward }
import ./species
import ./spot { compass_point, rim_meters }
import ./stop { Flyover, Stop }

// The calls in `sounding` send out ripples, and the birds whose ids are in `circled` stand out.
// `children` are drawn under the birds.
pub view Diagram(
  stop: Stop,
  sounding: [Call] = [],
  circled: [Int] = [],
  on.inspect: Int,
  children: view(),
  ...svg,
) {
  live shown = birds_in(stop.sightings.count)
  live markers = plot.spread(@shown.map(bird => point_of(bird.first.spot)))
  live labels = plot.place_labels(@markers)

  <svg
    class="diagram"
    viewBox="{-half_width} {-half_width} {2.0 * half_width} {2.0 * half_width}"
    ...
  >
    <Rings/>
    <Compass/>
    children()
    for call in sounding key call.id {
      at = point_of(call.spot)
      <circle
        class="ripple tinted"
        style.--hue={stop.hue_of(call.species)}
        cx={at.x}
        cy={at.y}
        r="36"
      />
    }
    for i, flyover in stop.sightings.flyovers key i {
      <FlyoverArrow flyover={flyover} hue={stop.hue_of(flyover.species)}/>
    }
    for i, bird in @shown {
      <Repeats bird={bird} marker={@markers[i]} hue={stop.hue_of(bird.first.species)}/>
    }
    for i, bird in @shown {
      for j, other in @shown if j > i and bird.sang_with.has(other.number) {
        <Line class="at-once" from={@markers[i]} to={@markers[j]}/>
      }
    }
    for i, bird in @shown {
      <Marker
        bird={bird}
        at={@markers[i]}
        label={@labels[i]}
        is_circled={circled.has(bird.id)}
        on.click={on.inspect(bird.id)}
        style.--hue={stop.hue_of(bird.first.species)}
      />
    }
  </svg>
}

view Rings() {
  <circle class="ground" r={radius_of(rim_meters)}/>
  for meters in [100, 50, 25, 10] {
    <circle class="ring" r={radius_of(meters)}/>
    <text class="ring-label" y={radius_of(meters) - 8.0}>"{meters} m"</text>
  }
  <path class="surveyor" d="M0 -7 L5 6 L0 3 L-5 6 Z"/>
}

view Compass() {
  rim = radius_of(rim_meters)

  for bearing in 0..360 by 5 {
    is_named = bearing % 45 == 0
    inner = toward(bearing, if is_named { 14.0 } else { rim - 4.0 })
    outer = toward(bearing, rim)
    <line class="tick" class.spoke={is_named} x1={inner.x} y1={inner.y} x2={outer.x} y2={outer.y}/>
    if is_named {
      at = toward(bearing, rim + 13.0)
      <text class="compass" class.cardinal={bearing % 90 == 0} x={at.x} y={at.y}>
        {compass_point(bearing)}
      </text>
    }
  }
}

view Marker(bird: Bird, at: Point, label: Point?, is_circled: Bool, ...g) {
  // The table has a button for each bird, so a marker is only a shortcut for the pointer.
  <g class="marker tinted" role="presentation" ...>
    if is_circled { <circle class="halo" cx={at.x} cy={at.y} r="13"/> }
    <circle class="body" cx={at.x} cy={at.y} r="10.5"/>
    <text class="bird-number" x={at.x} y={at.y}>"{bird.number}"</text>
    if label is some(place) {
      <text class="code" x={place.x} y={place.y}>{species.code(bird.first.species)}</text>
    }
  </g>
}

view Repeats(bird: Bird, marker: Point, hue: Int) {
  <g class="tinted" style.--hue={hue}>
    for i in 1..bird.calls.size {
      at = point_of(bird.calls[i].spot)
      <Line
        class="trail"
        from={if i == 1 { marker } else { point_of(bird.calls[i - 1].spot) }}
        to={at}
      />
      <circle class="repeat" cx={at.x} cy={at.y} r="3.2"/>
    }
  </g>
}

view Line(from: Point, to: Point, ...line) {<line x1={from.x} y1={from.y} x2={to.x} y2={to.y} .../>}

view FlyoverArrow(flyover: Flyover, hue: Int) {
  <path
    class="flyover tinted"
    style.--hue={hue}
    transform="rotate({flyover.heading})"
    d="M-8 -186 L0 -194 L8 -186 M-8 -179 L0 -187 L8 -179"
  />
}

pub view Legend() {
  <ul class="legend" aria-label="Key to the diagram">
    <Key label="First heard"><circle class="body" r="6"/></Key>
    <Key label="Called again">
      <path class="trail" d="M-11 0 H5"/><circle class="repeat" cx="7" r="3.2"/>
    </Key>
    <Key label="Sang at once"><path class="at-once" d="M-11 0 H12"/></Key>
    <Key label="Flew over"><path class="flyover" d="M-6 -5 L-1 0 L-6 5 M0 -5 L5 0 L0 5"/></Key>
  </ul>
}

view Key(label: Str, children: view()) {
  <li><svg class="tinted" viewBox="-12 -8 24 16" aria-hidden="true">children()</svg>{label}</li>
}
