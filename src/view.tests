// A Session runs the view with no terminal.

test "the screen shows the next picture at each beat" {
  var frame = 0, session = ui.Session.new((80, 24))
  first = session.render((edit provider) => with ui.View = edit provider { show(edit frame) })
  session.advance(frame_time)
  _ = session.render((edit provider) => with ui.View = edit provider { show(edit frame) })
  expect first.text().contains("██") and frame == 1
}
