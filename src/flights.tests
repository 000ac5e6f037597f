import ./card_file
import ./samples { gap_card }

test "a replay plays on without keys, on the card as it's now drawn" {
  (before, after, twists) = each(
    ("spin 10", "spin 10", some(688)),
    ("spin 10", "spin 2", none),
    ("string 1300", "string 594", none),
    ("string 1300", "string 595", some(0)),
    ("o..........", "..........o", some(328)),
  )
  walk = Flight { moves: [[:steer(:head(:right))]] }
  expect walk.twists_left(card_file.parse(gap_card.replace(before, after))) == twists
}

test "moves that fall due after the round has ended make no difference" {
  var flight = Flight.new()
  flight.record(0, :steer(:head(:right)))
  flight.record(each(34, 35, 9000), :steer(:head(:left)))
  expect flight.twists_left(card_file.parse(gap_card)) == 688
}
