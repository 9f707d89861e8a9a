// A Session runs the view with no terminal.
import ./samples

// Returns the text on the screen after these keys are typed.
fn screen_after(keys: Str) -> Text {
  var app = App.new(samples.demo()), session = ui.Session.new((80, 24))
  session.send_keys(keys)
  session.render((edit provider) => with ui.View = edit provider { show(edit app) }).text()
}

test "the screen lists the parts" {
  expect screen_after("").contains("BP-4410  Front brake pads")
}
