// The timeline's scale of years.
import ../rules/years { Range, Year, year_text }

// Both ends are multiples of `step`, and no range touches either.
pub data Axis { start: Int, end: Int, step: Int }

const most_steps = 7

pub fn axis_for(ranges: [Range]) -> Axis? {
  earliest: Int = try ranges.map(range => range.earliest).min()
  latest: Int = try ranges.map(range => range.latest).max()
  step = round_step(latest - earliest)
  Axis {
    start: (earliest - 1).floor_div(step) * step,
    end: (latest + 1).ceil_div(step) * step,
    step,
  }
}

// The least of 1, 2, 5, 10, 20 and so on that covers the years in a few steps.
fn round_step(years: Int) -> Int {
  var power = 1
  loop {
    for factor in [1, 2, 5] {
      if years + 2 <= factor * power * (most_steps - 2) { return factor * power }
    }

    power *= 10
  }
}

pub fn Axis.percent(self, year: Int) -> F64 {
  (100.0 * F64(year - @start) / F64(@end - @start)).round_to(2)
}

pub fn Axis.ticks(self) -> List<Int> {
  List.filled_by((@end - @start) / @step + 1, at => @start + at * @step)
}

fn tick_text(tick: Int) -> Text {
  if Year.of(tick) is some(year) { year_text(year) } else if tick == 0 { "BC/AD" } else { "" }
}

// A label is shown only if `room`, a percentage of the axis, is wide enough for the longest. The
// first and last have none, and are always shown.
pub data TickLabel { key tick: Int, text: Text, room: F64? }

// As the axis narrows, it loses every other label, and then all but those two.
pub fn Axis.labels(self) -> List<TickLabel> {
  named = @ticks().filter(tick => not tick_text(tick).is_empty())
  last = named.size - 1
  List.filled_by(named.size, at => {
    steps = if at % 2 == 0 and at + 2 <= last { 2 } else { 1 }
    room = if 0 < at < last { some(@percent(@start + steps * @step)) } else { none }
    TickLabel { tick: named[at], text: tick_text(named[at]), room }
  })
}

expect axis_for([]) is none
expect axis_for([Range { earliest: -450, latest: 1350 }])?.ticks() == [-500, 0, 500, 1000, 1500]

test "the axis has room for any range, in a few steps" (range: Range) {
  axis = axis_for([range]) else panic("there's no axis")
  expect axis.start < range.earliest and range.latest < axis.end
  expect axis.ticks().size <= most_steps + 1
}
