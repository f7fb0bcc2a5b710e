import ./player
import ./scripts

type Few = Int where 1 <= it <= 6
type Some = Int where 0 <= it <= 40

test "an invented script has what was asked for, and plays to an agreed end" (
  desks: Few,
  count: Some,
  faults: Faults,
  seed: Int,
) {
  var text = ""
  invent(desks, count, faults, seed, piece => text.add(piece))
  script = scripts.parse(text)
  expect script.desks.size == desks and script.steps[0] == :faults(faults)
  expect script.steps.count(step => step is :book(_, _, _, _)) == count

  var last_view = ""
  player.play(script, seed, piece => {
    if piece.starts_with("\nAt") { last_view = piece }
  })

  expect last_view.count("At tick") == 1 and not last_view.contains("tentative")
}

expect first_day.plus_days(40_000_000 / requests_per_day) is not none
