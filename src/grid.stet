// The grid that the crew measures by, labeled in meters along the left and the bottom.
import markup
import ./paper { Area, View, mm }

const font_size = 2.4
const char_width = 0.6  // As a multiple of the font's size.
const left_margin = 11.0
const label_gap = 1.0
const least_spacing = 8.0

// The frame that leaves space for the labels in this area.
pub fn frame_in(area: Area) -> Area {
  Area {
    left: area.left + left_margin,
    top: area.top + font_size / 2.0,
    width: area.width - left_margin,
    height: area.height - 1.5 * font_size - label_gap,
  }
}

// A line of the grid, `at` millimeters along x or y of the floor.
data Line { at: F64, label: Text }

// The multiples of `step` within `reach` of `center`.
fn lines_around(center: F64, reach: F64, step: F64) -> List<Line> {
  first = ((center - reach) / step).ceil().to_int() else panic("the floor is of a limited size")
  last = ((center + reach) / step).floor().to_int() else panic("the floor is of a limited size")
  List.filled_by(last - first + 1, index => {
    at = F64(first + index) * step
    Line { at, label: "{(at / 1000.0).to_fixed(4).without_trailing_zeros()} m" }
  })
}

fn columns(view: View, step: F64) -> List<Line> {
  lines_around(view.x, view.frame.width / 2.0 / view.scale, step)
}

fn Line.label_width(self) -> F64 { F64(@label.size) * char_width * font_size }

// The finest of 0.1 mm, 0.2 mm, 0.5 mm, 1 mm and so on that leaves space for the labels.
fn step_for(view: View) -> F64 {
  var unit = 0.1
  loop {
    for step in [unit, 2.0 * unit, 5.0 * unit] {
      spacing = step * view.scale
      if spacing >= least_spacing
          and columns(view, step).all(line => line.label_width() + label_gap <= spacing) {
        return step
      }
    }

    unit *= 10.0
  }
}

pub fn svg(view: View) -> Html {
  frame = view.frame
  step = step_for(view)
  var parts = List<Html>()
  for line in columns(view, step) {
    x = view.across(line.at)
    parts.push(rule(x, frame.top, x, frame.bottom()))

    // The last label is left out if it would stick out past the frame.
    if x + line.label_width() / 2.0 <= frame.right() {
      parts.push(label(line, x, frame.bottom() + label_gap + 0.8 * font_size, "middle", font_size))
    }
  }

  rows = lines_around(view.y, frame.height / 2.0 / view.scale, step)
  widest = rows.map(line => line.label_width()).max() else panic("the frame is several steps high")
  size = font_size * min(1.0, (left_margin - label_gap) / widest)
  for line in rows {
    y = view.down(line.at)
    parts.push(rule(frame.left, y, frame.right(), y))
    parts.push(label(line, frame.left - label_gap, y + 0.35 * size, "end", size))
  }

  "<g id=\"grid\" font-family=\"Helvetica, Arial, sans-serif\">\n{parts}</g>\n"
}

fn rule(x1: F64, y1: F64, x2: F64, y2: F64) -> Html {
  """
    <line x1="{mm(x1)}" y1="{mm(y1)}" x2="{mm(x2)}" y2="{mm(y2)}" stroke="#c4c4c4" stroke-width="0.15"/>

    """
}

fn label(line: Line, x: F64, y: F64, anchor: Str, size: F64) -> Html {
  """
    <text x="{mm(x)}" y="{mm(y)}" text-anchor="{anchor}" font-size="{mm(size)}" fill="#444444">{line.label}</text>

    """
}
