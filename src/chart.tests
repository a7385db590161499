import ./ranges { PieceRange }
import ./samples { left }

test "the bars rise on a straight, and fall in red before a bend" {
  var frame = Frame.new((23, 1))
  draw(edit frame, Survey.of([:straight(10), left, left], :touring, :standing), [])
  expect frame.text() == " ▂▃▃▄▄▅▅▅▅▆▆▆▆▆▆▅▅▄▃▂▂▂"
  expect frame.runs()[0].map(run => run.style.color).first_items(2) == [:green, :red]
}

test "a circle's bars are level, and in the color of a steady speed" {
  // 16.1 m/s is 3.7 sixteenths of 70 m/s.
  var frame = Frame.new((5, 2))
  draw(edit frame, Survey.of([left, left, left, left], :touring, :standing), [])
  expect frame.runs()[1] == [tui.Run { text: "▄▄▄▄▄", style: Style { color: :yellow } }]
}

test "just the selected ranges are highlighted" {
  var frame = Frame.new((4, 2))
  survey = Survey.of([left, left, left, left], :touring, :standing)
  selected = [PieceRange { first: 0, end: 1 }, PieceRange { first: 2, end: 3 }]
  draw(edit frame, survey, selected.map(pieces => survey.steps_of(pieces)))
  expect frame.runs()[1].map(run => run.style.background == map.selection_background)
    == [true, false, true, false]
}
