// The frame of a chart. Its lines are drawn in the data's own units and stretch to fill it, while
// its labels are ordinary text, which stays the same size on any screen.

// `span` is the width of the chart, in the data's units.
pub data Scale { span: Int, low: Int, high: Int, step: Int }

// A scale with a few round steps, which takes in `low` and `high`.
pub fn Scale.around(span: Int, low: Int, high: Int) -> Scale {
  step = round_step((high - low).ceil_div(5))
  bottom = low.floor_div(step) * step
  top = max(high.ceil_div(step) * step, bottom + step)
  Scale { span: max(span, 1), low: bottom, high: top, step }
}

fn round_step(least: Int) -> Int {
  var power = 1
  loop {
    for digit in [1, 2, 5] {
      if digit * power >= least { return digit * power }
    }

    power *= 10
  }
}

expect Scale.around(9, -3202, 8900) == Scale { span: 9, low: -5000, high: 10_000, step: 5000 }
expect Scale.around(0, 0, 0) == Scale { span: 1, low: 0, high: 1, step: 1 }

// These two give a percentage of the frame.
pub fn Scale.across(self, x: Int) -> F64 { F64(x * 100) / F64(@span) }
pub fn Scale.up(self, y: Int) -> F64 { F64((y - @low) * 100) / F64(@high - @low) }

pub fn svg_points(points: [(Int, Int)]) -> Text { points.map(((x, y)) => "{x},{y}").join(" ") }

// `on.point` gives where the pointer is in the data's units, or none when it leaves.
pub view Plot(
  scale: Scale,
  label: Str,
  from: Str,
  to: Str,
  lines: view(),
  children: view(),
  on.point: (Int, Int)?,
) {
  fn point_at(event: PointerEvent) {
    x = (event.x / event.width * F64(scale.span)).round().to_int_clamped(0, scale.span)
    down = event.y / event.height * F64(scale.high - scale.low)
    on.point((x, scale.high - down.to_int_clamped(0, scale.high - scale.low)))
  }

  <div class="plot">
    <div class="frame" on.pointermove={point_at(event)} on.pointerleave={on.point(none)}>
      for i in 0..=(scale.high - scale.low) / scale.step {
        level = scale.low + i * scale.step
        <div
          class="level"
          class.zero={level == 0}
          style.bottom="{scale.up(level)}%"
          aria-hidden="true"
        >
          <span>{level.with_commas()}</span>
        </div>
      }
      <svg
        viewBox="0 {scale.low} {scale.span} {scale.high - scale.low}"
        preserveAspectRatio="none"
        role="img"
        aria-label={label}
      >
        lines()
      </svg>
      children()
    </div>
    <div class="ends"><span>{from}</span><span>{to}</span></div>
  </div>
}

// A dot on a chart. Its label is above the frame, where it can't hide a line.
pub view Pin(scale: Scale, x: Int, y: Int, label: Str, ...div) {
  <div class="pin" style.left="{scale.across(x)}%" style.bottom="{scale.up(y)}%" ...>
    <span style.translate="{-scale.across(x)}%">{label}</span>
  </div>
}
