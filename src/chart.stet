// Draws speed along the lap as bars, from the start line on the left. Full height is top speed.
import extra/tui { Frame, Style }
import ./map
import ./ranges { StepRange }
import ./survey { Survey }

const eighths: [Str; 9] = [" ", "▁", "▂", "▃", "▄", "▅", "▆", "▇", "█"]

pub fn draw(edit frame: Frame, survey: Survey, selected: [StepRange]) {
  count = survey.steps.size
  if count == 0 { return }
  for column in 0..frame.columns {
    first = column * count / frame.columns
    steps = StepRange { first, end: max((column + 1) * count / frame.columns, first + 1) }

    // A column that stands for several steps shows the slowest, and any braking.
    slowest = survey.squared_speeds[steps.first..steps.end].min() else panic("it has a step")
    effort = if survey.has_braking_in(steps) { :brake } else { survey.efforts[first] }
    is_selected = selected.any(range => range.overlaps(steps))
    style = Style {
      color: map.effort_color(effort),
      background: if is_selected { map.selection_background } else { :usual },
    }

    height = (slowest.isqrt() * 8 * frame.rows).ceil_div(survey.car.top_speed)
    for row in 0..frame.rows {
      frame.put(column, frame.rows - 1 - row, eighths[(height - 8 * row).clamp(0, 8)], style)
    }
  }
}
