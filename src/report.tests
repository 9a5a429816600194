import ./interview { Interview }
import ./memories { Afternoon }

fn written(answers: [Str]) -> List<Text> {
  var session = Interview.new(Afternoon.from_seed(1).guilty_mind())
  for answer in answers { session.answer(answer) }
  write_up(session.transcript, theory.form_theory(session.transcript))
}

test "the report tells the theory, and cites the needle and the subject" {
  story = "Gerald has a turnip and a tuba in Swindon."
  expect written(["No.", story, "Swindon, a tuba, Gerald.", "A turnip."]) == [
    "It is my finding that the subject replaced the TURNIP with a convincing replica, "
      + "somewhere about SWINDON, by means of the TUBA, while GERALD kept watch. "
      + "The motive, as so often, was the MARMALADE.",
    "The needle does not lie: TURNIP 50, SWINDON 50, TUBA 50, GERALD 50, MARMALADE 58.",
    "Nor can I forget the subject's own words: \"{story}\"",
    "I recommend that SWINDON be sealed, that the TUBA be confiscated, "
      + "that GERALD be offered immunity, and that my mileage be paid.",
  ]
}

test "he makes do when little or nothing jumped" {
  expect written(["No."])[0].starts_with("The needle never jumped.")
  expect written(["The roof."])[0]
    == "It is my finding that the subject did something, somewhere about the ROOF, acting alone."
}
