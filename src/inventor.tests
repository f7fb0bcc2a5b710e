import ./player
import ./scripts

type Few = Int where 1 <= it <= 6
type Some = Int where 0 <= it <= 40

fn invented(
  desks: DeskCount,
  count: RequestCount,
  canceling: Percent,
  faults: Faults,
  seed: Int,
) -> Text {
  var text = ""
  invent(desks, count, canceling, faults, seed, piece => text.add(piece))
  text
}

test "an invented script has what was asked for, and plays to an agreed end" (
  desks: Few,
  count: Some,
  canceling: Percent,
  faults: Faults,
  seed: Int,
) {
  script = scripts.parse(invented(desks, count, canceling, faults, seed))
  expect script.desks.size == desks and script.steps[0] == :faults(faults)
  expect script.steps.count(step => step is :book(_, _)) == count

  var last_view = ""
  player.play(script, seed, piece => {
    if piece.starts_with("\nAt") { last_view = piece }
  })

  expect last_view.count("At tick") == 1 and not last_view.contains("tentative")
}

test "canceling only adds `cancel` lines to a script" (count: Some, canceling: Percent, seed: Int) {
  expect invented(3, count, canceling, Faults {}, seed)
      .lines()
      .filter(line => not line.starts_with("cancel "))
    == invented(3, count, 0, Faults {}, seed).lines()
}

test "about as many requests are canceled as was asked, each once" {
  (canceling, least, most) = each((0, 0, 0), (10, 70, 130), (50, 450, 550), (100, 1000, 1000))
  titles = scripts.parse(invented(3, 1000, canceling, Faults {}, 1)).steps
    .filter_map(step => if step is :cancel(_, title) { some(title) } else { none })
  expect least <= titles.size <= most and Set.of(titles).size == titles.size
}

expect first_day.plus_days(40_000_000 / requests_per_day) is not none
