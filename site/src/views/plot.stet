// The frame of a chart. Its lines are drawn in the data's own units and stretch to fill it, while
// its labels are ordinary text, which stays the same size on any screen.

// `span` is the width of the chart, in the data's units.
pub data Scale { span: Int, low: Int, high: Int, step: Int }

// A scale with a few round steps, which takes in `low` and `high`.
pub fn Scale.around(span: Int, low: Int, high: Int) -> Scale {
  step = round_step((high - low).ceil_div(5))
  bottom = low.floor_div(step) * step
  top = max(high.ceil_div(step) * step, bottom + step)
  Scale { span: max(span, 1), low: bottom, high: top, step }
}

fn round_step(least: Int) -> Int {
  var power = 1
  loop {
    for digit in [1, 2, 5] {
      if digit * power >= least { return digit * power }
    }

    power *= 10
  }
}

expect Scale.around(9, -3202, 8900) == Scale { span: 9, low: -5000, high: 10_000, step: 5000 }
expect Scale.around(0, 0, 0) == Scale { span: 1, low: 0, high: 1, step: 1 }

// These two give a percentage of the frame.
pub fn Scale.across(self, x: Int) -> F64 { F64(x * 100) / F64(@span) }
pub fn Scale.up(self, y: F64) -> F64 { (y - F64(@low)) * 100.0 / F64(@high - @low) }

pub fn svg_points(points: [(Int, Int)]) -> Text { points.map(((x, y)) => "{x},{y}").join(" ") }

// A point of a chart, and what's to be read there.
pub data Reading { x: Int, y: F64, label: Text }

// The pointer picks the nearest of the `readings`, and the arrow keys step through them. While none
// is picked, the chart shows its `callout`.
pub view Plot(
  scale: Scale,
  label: Str,
  from: Str,
  to: Str,
  readings: [Reading],
  callout: Reading? = none,
  lines: view(),
  children: view(),
) {
  var picked: Int? = none
  live reading = @picked.map(i => readings.get(i)) else none

  fn point_at(event: PointerEvent) {
    x = event.x / event.width * F64(scale.span)
    y = F64(scale.high) - event.y / event.height * F64(scale.high - scale.low)
    nearest = readings.min_by(it => ((F64(it.x) - x).abs(), (it.y - y).abs())) else return
    @picked = readings.find(nearest)
  }

  fn step(steps: Int) {
    if readings.is_empty() { return }
    @picked = @picked.map(i => (i + steps).clamp(0, readings.size - 1)) else 0
  }

  <div class="plot">
    <div
      class="frame"
      tabindex="0"
      role="group"
      aria-label="{label}. The left and right arrow keys read it."
      on.pointermove={point_at(event)}
      on.pointerleave={@picked = none}
      on.keydown.left.prevent={step(-1)}
      on.keydown.right.prevent={step(1)}
      on.blur={@picked = none}
    >
      for i in 0..=(scale.high - scale.low) / scale.step {
        level = scale.low + i * scale.step
        <div
          class="level"
          class.zero={level == 0}
          style.bottom="{scale.up(F64(level))}%"
          aria-hidden="true"
        >
          <span>{level.with_commas()}</span>
        </div>
      }
      <svg
        viewBox="0 {scale.low} {scale.span} {scale.high - scale.low}"
        preserveAspectRatio="none"
        role="img"
        aria-label={label}
      >
        lines()
      </svg>
      children()
      if @reading is some(it) {
        <Pin scale={scale} reading={it}/>
      } else if callout is some(it) {
        <Pin class="callout" scale={scale} reading={it}/>
      }
    </div>
    <div class="ends"><span>{from}</span><span>{to}</span></div>
  </div>
}

// A dot on a chart. Its label is above the frame, where it can't hide a line.
view Pin(scale: Scale, reading: Reading, ...div) {
  across = scale.across(reading.x)

  <div class="pin" style.left="{across}%" style.bottom="{scale.up(reading.y)}%" ...>
    <span style.translate="{-across}%">{reading.label}</span>
  </div>
}
