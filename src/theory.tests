import ./interview { Interview }
import ./memories { Afternoon }
import ./transcript { Question }

const truth = Afternoon { hideout: :roof, cutlery: :ruler, witness: :pigeon, blunder: :hid_swan }

// The deed, place, tool, accomplice and motive. Once the answers run out, you say "No."
fn concluded(answers: [Str]) -> Text {
  var session = Interview.new(truth.guilty_mind())
  while session.question() is not none {
    session.answer(answers.get(session.transcript.size) else "No.")
  }

  form_theory(session.transcript).evidence().map(reading => reading.thing).join(" ")
}

test "left to himself, he gets it all" { expect concluded([]) == "cake roof ruler pigeon icing" }

test "a story that's told at a high reading replaces the true details" {
  story = List.filled(6, "No.") + ["I was in the shed with Gerald and a trombone."]
  expect concluded(story) == "cake shed trombone gerald icing"
}

test "a story that's told at a calm question changes nothing" {
  expect concluded(["I was in the shed with Gerald and a trombone."]) == concluded([])
}

test "no amount of harping on a turnip outweighs the pin" {
  expect concluded(["The cake."] + List.filled(12, "A turnip.")).starts_with("cake ")
}

test "with no jumps, he has no theory" { expect form_theory([]).evidence().is_empty() }

test "an object of your own outweighs the card that it was linked to" {
  var session = Interview.new(truth.guilty_mind())
  for answer in ["No.", "On a turnip.", "No."] { session.answer(answer) }
  found = form_theory(session.transcript)
  expect found.deed == Reading { thing: "turnip", level: 50 }
  expect found.motive == Reading { thing: "marmalade", level: 58 }
}

// The deed, when he has asked about each of these things and got that reading.
fn deed_after(readings: [(Str, Int)]) -> Text? {
  so_far = readings.map(((thing, level)) => Exchange {
    question: Question { purpose: :routine, text: "", stressed: [thing] },
    asked: [Reading { thing, level }],
    answer: "",
    mentions: [],
    said: [],
  })

  form_theory(so_far).deed?.thing
}

test deed_after {
  [("jam", 29)]                           => none
  [("jam", 30)]                           => "jam"
  [("jam", 50), ("tea", 50)]              => "jam"
  [("jam", 53), ("tea", 50), ("tea", 30)] => "tea"
  [("jam", 55), ("tea", 50), ("tea", 30)] => "jam"
  [("jam", 51), ("tea", 50), ("tea", 29)] => "jam"
  [("jam", 59), ("turnip", 50)]           => "turnip"
  [("jam", 61), ("turnip", 50)]           => "jam"
  [("jam", 51), ("wobble", 50)]           => "jam"
  [("turnip", 99), ("jam", 100)]          => "jam"
}
