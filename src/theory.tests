import ./samples { after, exchange, on_the_roof }

// The deed, place, tool, accomplice and motive. Once the answers run out, you say "No."
fn concluded(answers: [Str]) -> Text {
  session = after(answers + List.filled(13 - answers.size, "No."), on_the_roof.guilty_mind())
  form_theory(session.transcript).evidence().map(reading => reading.thing).join(" ")
}

test "left to himself, he gets it all" { expect concluded([]) == "cake roof ruler pigeon icing" }

test "a story that's told at a high reading replaces the true details" {
  story = List.filled(6, "No.") + ["I was in the shed with Gerald and a trombone.", "For tea."]
  expect concluded(story) == "cake shed trombone gerald icing"
}

test "a story that's told at a calm question changes nothing" {
  expect concluded(["I was in the shed with Gerald and a trombone."]) == concluded([])
}

test "no amount of harping on a turnip outweighs the pin" {
  expect concluded(["The cake."] + List.filled(12, "A turnip.")).starts_with("cake ")
}

test "with no jumps, he has no theory" { expect form_theory([]).evidence().is_empty() }

test "an object of your own outweighs the card that it was linked to" {
  session = after(["No.", "On a turnip.", "For tea."], on_the_roof.guilty_mind())
  found = form_theory(session.transcript)
  expect found.deed == Reading { thing: "turnip", level: 50 }
  expect found.motive == Reading { thing: "marmalade", level: 58 }
}

// The deed, once he has asked about each of these things and got that reading.
fn deed_after(readings: [(Str, Int)]) -> Text? {
  form_theory(readings.map(((thing, level)) => exchange(thing, level))).deed?.thing
}

test deed_after {
  [("jam", 29)]                           => none
  [("jam", 30)]                           => "jam"
  [("jam", 50), ("tea", 50)]              => "jam"
  [("jam", 53), ("tea", 50), ("tea", 30)] => "tea"
  [("jam", 55), ("tea", 50), ("tea", 30)] => "jam"
  [("jam", 51), ("tea", 50), ("tea", 29)] => "jam"
  [("jam", 59), ("turnip", 50)]           => "turnip"
  [("jam", 61), ("turnip", 50)]           => "jam"
  [("jam", 51), ("wobble", 50)]           => "jam"
  [("turnip", 99), ("jam", 100)]          => "jam"
}

// His theory after you've dragged a thing in at each of these readings, and jam has read this
// level.
fn after_dragging(thing: Str, levels: [Int], jam: Int) -> Theory {
  form_theory(levels.map(level => exchange("fern", 0, [(thing, level)])) + [exchange("jam", jam)])
}

test "he goes by a doubted thing's first reading, and it's no suspect if that was no jump" {
  expect after_dragging("tea", [29, 90], jam: 0).deed == Reading { thing: "tea", level: 90 }
  expect after_dragging("tea", [29, 90, 90], jam: 0).deed is none
  expect after_dragging("tea", [30, 90, 90], jam: 0).deed == Reading { thing: "tea", level: 30 }
}

test "a doubted thing loses the 4 for each other jump, but keeps its 10" {
  expect after_dragging("tea", [50, 50, 50], jam: 51).deed?.thing == "jam"
  expect after_dragging("turnip", [50, 50, 50], jam: 60).deed?.thing == "turnip"
  expect after_dragging("turnip", [50, 50, 50], jam: 61).deed?.thing == "jam"
}

test "the first reading counts even if he said the word" {
  // The weather lies still at his first question, and reads 92 after that.
  expect concluded(["Cake."] + List.filled(2, "The weather.")).ends_with(" weather")
  expect concluded(["Cake."] + List.filled(3, "The weather.")).ends_with(" icing")
}
