// The choice of start as the designer meets it.
import json
import ./design { Design }
import ./export
import ./samples { Sketch, built, design_of, left, sample }
import ./screen { Outcome, after, typing }

// The km/h into and out of a row of the list.
fn Outcome.speeds(self, row: Size) -> Text { @list()[row].words().last() else panic("it's blank") }

fn Outcome.chart_title(self) -> Text {
  border = @frame.text().lines().first_where(line => line.starts_with("╭ Speed"))
    else panic("there's no chart")
  border.trim_prefix("╭ ").cut_text(" ─").0
}

fn Outcome.picture(self) -> Text { export.svg(@app.editor.design.value) }

fn Outcome.reopened(self) -> Design { json.decode_saved<Design>(@app.editor.design.to_json()) }

test "R gives the opened sample a rolling start" {
  (standing, rolling) = (after(sample(), "j+"), after(sample(), "j+R"))
  expect standing.speeds(1) == "0→58" and standing.says("2,920 m in 88.1 s, 2 passing places\n")
  expect rolling.speeds(1) == "180→58" and rolling.says("2,920 m in 82.5 s, 2 passing places\n")
  expect rolling.says("Rolling start, while the track is open.")
  expect rolling.chart_title() == "Speed, up to 229 km/h, rolling start"
  expect not standing.says("rolling") and not standing.picture().contains("rolling")
  expect each(standing, rolling).says("\nOpen: the start is 40 m west\n")
  expect after(sample(), "j+R{"j".repeat(27)}").speeds(11) == "100→0"
}

test "the picture follows a rolling start, and says so" {
  picture = after(sample(), "j+R").picture()
  expect picture.contains(">touring car: 2,920 m in 82.5 s, 2 passing places, rolling start<")
  expect picture.contains("P1: pass at 420 m, braking from 229 to 58 km/h")
}

test "a preview is a flying lap" {
  fit = after(sample(), "j+RF")
  expect fit.says("2,880 m in 79.9 s") and fit.chart_title() == "Speed, up to 226 km/h"

  keys = each("F", "Fj", "c", "cj")
  expect after(sample(), "j+R{keys}").frame.runs() == after(sample(), "j+{keys}").frame.runs()
}

test "any closed circuit looks the same with either start" (sketch: Sketch) {
  standing = after(design_of(built(sketch) + [left]), "c\r")
  rolling = after(design_of(built(sketch) + [left]), "Rc\r")
  if standing.says("too far away") { return }
  expect rolling.says("\nClosed\n") and rolling.app.editor.design.start == :rolling
  expect rolling.frame.runs() == standing.frame.runs() and rolling.picture() == standing.picture()
}

test "R does nothing in a preview, and is a letter in a name" {
  expect after(sample(), each("j+FRq", "j+cRq", "nR\r")).app.editor.design.start == :standing
}

test "the choice is a step to undo" {
  undone = after(sample(), "j+RFqz")
  expect undone.says("in 88.1 s") and undone.says("straight 600 m")
  expect after(sample(), "j+RFqzZ").says("in 82.5 s")
}

test "a closed circuit keeps its flying lap, and the choice is kept for when it opens" {
  closed = after(sample(), "R")
  expect closed.says("\nClosed\ntouring car: 2,880 m in 79.9 s") and closed.speeds(0) == "176→58"
  expect closed.chart_title() == "Speed, up to 226 km/h"
  expect closed.picture() == export.svg(sample())
  expect after(closed.reopened(), "j+").says("in 82.5 s")

  standing = after(closed.reopened(), "j+R")
  expect standing.says("Standing start, while the track is open.") and standing.says("in 88.1 s")
}

test "each car has its own racing pace" {
  design = design_of([:straight(5), :straight(5), left, :straight(2)])
  expect [1, 2, 3].map(row => after(design, "R").speeds(row)) == ["211→58", "58→58", "58→0"]

  (keys, speeds, seconds) =
    each(("R", "180→211", "15.0"), ("Rv", "234→278", "10.4"), ("Rvv", "117→124", "19.3"))
  shown = after(design, keys)
  expect shown.speeds(0) == speeds and shown.says("in {seconds} s, 1 passing place\n")
}

test "the run before a passing place counts from the start line" {
  design = design_of([:straight(7), :bend(:left, :medium), :straight(3)])
  expect after(design, "").says("in 19.1 s, 1 passing place\n")
  expect after(design, "R").says("in 14.3 s, 0 passing places\n")
}

test "a rolling start can lead onto a ramp" {
  shown = after(design_of([:ramp(:up, 5), :straight(8)]), "R")
  expect shown.speeds(0) == "180→208" and shown.speeds(1) == "208→0" and shown.says("in 11.8 s")
}

test "the choice can be made before there's a track" {
  empty = typing("R")
  expect empty.says("Rolling start, while the track is open.")
  expect empty.chart_title() == "Speed, up to 0 km/h"

  shown = after(empty.reopened(), "s++++++++")
  expect shown.speeds(0) == "180→0" and shown.says("400 m in 9.7 s")
  expect shown.chart_title() == "Speed, up to 214 km/h, rolling start"
}
