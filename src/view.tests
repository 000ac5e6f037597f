// A Session runs the view with no terminal.
import ./deck

test "x speeds the card up until the twigs make a bridge" {
  var game = Round.new(deck.passing_twig, 2, 9000), session = ui.Session.new((80, 24))
  session.send_keys("xxxx")
  for beat in 0..20 {
    frame = session.render((edit provider) => with ui.View = edit provider { show(edit game) })
    if beat == 0 or beat == 19 {
      expect frame.text().contains("▓▓".repeat(26)) == (beat == 19)
    }

    session.advance(frame_time)
  }
}
