// New birds in each period, as a stack with a block for each. If there's an estimate, its curve
// runs through the stacks and on past the end of the count.
import ./birds { birds_in }
import ./periods { minutes_of, period_count }
import ./removal { Estimate }
import ./stop { Stop }

const width = 440.0
const baseline = 220.0
const tallest = 198.0
const periods_foreseen = 3

// How wide a period is drawn, and how tall a bird.
data Scale { column: F64, bird: F64 }

fn Scale.x(self, period: Int) -> F64 { (F64(period) + 0.5) * @column }

fn Scale.y(self, birds: F64) -> F64 { (baseline - birds * @bird).round_to(1) }

pub view DeclineChart(stop: Stop, estimate: Estimate?) {
  live heard = birds_in(stop.sightings.count)

  new = stop.new_where_counted()
  spoken = new.map(birds => total_text(birds, "not counted")).join(", ")
  expected = expected_birds(estimate, @heard.size)
  peak = max(F64(max(new.filter_map(birds => birds).max() else 0, 5)), expected.first() else 0.0)
  scale = Scale { column: width / F64(max(period_count, expected.size)), bird: tallest / peak }

  <svg
    class="chart"
    viewBox="0 0 {width} {baseline + 22.0}"
    role="img"
    aria-label="New birds in each two minutes: {spoken}"
  >
    if estimate is not none { <Foreseen expected={expected} scale={scale}/> }
    for period in 0..period_count {
      <g class="period">
        for level, bird in @heard.filter(it => it.period() == period) {
          <Block
            class="bird tinted"
            style.--hue={stop.hue_of(bird.first.species)}
            period={period}
            from={F64(level)}
            to={F64(level) + 1.0}
            scale={scale}
          />
        }
        <text class="minutes" x={scale.x(period)} y={baseline + 17.0}>{minutes_of(period)}</text>
      </g>
    }
    <line class="axis" x2={width} y1={baseline} y2={baseline}/>
    for period in 1..expected.size {
      <line
        class="curve"
        x1={scale.x(period - 1)}
        y1={scale.y(expected[period - 1])}
        x2={scale.x(period)}
        y2={scale.y(expected[period])}
      />
    }
    for period, birds in new key period {
      <text class="total" x={scale.x(period)} y={scale.y(F64(birds else 0)) - 7.0}>
        {total_text(birds, "–")}
      </text>
    }
  </svg>
}

fn total_text(birds: Size?, if_not_counted: Str) -> Text {
  if birds is some(total) { "{total}" } else { if_not_counted }
}

fn expected_birds(estimate: Estimate?, heard: Int) -> List<F64> {
  fit = estimate else return []
  List.filled_by(period_count + periods_foreseen, period => fit.expected_in(period, heard))
}

view Foreseen(expected: [F64], scale: Scale) {
  left = F64(period_count) * scale.column

  <rect class="after" x={left} width={width - left} height={baseline}/>
  <text class="minutes" x={(left + width) / 2.0} y={baseline + 17.0}>"if you had stayed on"</text>
  for period in period_count..expected.size {
    <Block class="unheard" period={period} from={0.0} to={expected[period]} scale={scale}/>
  }
}

view Block(period: Int, from: F64, to: F64, scale: Scale, ...rect) {
  <rect
    x={scale.x(period) - 20.0}
    y={scale.y(to)}
    width="40"
    height={(to - from) * scale.bird}
    rx="3"
    ...
  />
}
