// A Session runs the view with no terminal.
import ./design { Design }

// Returns the text on the screen after these keys are typed.
fn screen_after(keys: Str) -> Text {
  var app = App.new(Design {}), session = ui.Session.new((80, 24))
  session.send_keys(keys)
  frame = session.render((edit provider) => with ui.View = edit provider { show(edit app) })
  frame.text()
}

test "the screen lists the pieces and measures the gap" {
  screen = screen_after("su")
  expect screen.contains("straight 80 m") and screen.contains("ramp up 6 m")
  expect screen.contains("Open: the start is 160 m west, 6 m down")
}

test "an oval is closed" { expect screen_after("sllsll").contains("Closed") }
