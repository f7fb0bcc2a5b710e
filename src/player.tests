import ./scripts { BadLine }

fn transcript(script: Str) -> Text {
  var text = ""
  play(scripts.parse(script), 1, piece => text.add(piece))
  text
}

test "a desk isn't shown before it's declared" {
  expect transcript("desks north\nshow\ndesks south").contains("At tick 0, office, north:\n")
}

test "a desk can't be declared after `heal`, which has to link every desk" {
  expect transcript("desks north\nheal\ndesks south\nwait 5") fails BadLine { number: 3, .. }
}
