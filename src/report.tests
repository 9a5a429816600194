import ./doubts_model { doubted_by_model }
import ./memories { Afternoon }
import ./players { Answers, Thought, sat_through }
import ./samples { after }

fn written(answers: [Str]) -> List<Text> {
  so_far = after(answers).transcript
  write_up(so_far, theory.form_theory(so_far))
}

test "the report tells the theory, and cites the needle and the subject" {
  story = "Gerald has a turnip and a tuba in Swindon."
  expect written(["No.", story, "Swindon, a tuba, Gerald.", "A turnip."]) == [
    "It is my finding that the subject replaced the TURNIP with a convincing replica, "
      + "somewhere about SWINDON, by means of the TUBA, while GERALD kept watch. "
      + "The motive, as so often, was the MARMALADE.",
    "The needle does not lie: TURNIP 50, SWINDON 50, TUBA 50, GERALD 50, MARMALADE 58.",
    "Nor can I forget the subject's own words: \"{story}\"",
    "I recommend that SWINDON be sealed, that the TUBA be confiscated, "
      + "that GERALD be offered immunity, and that my mileage be paid.",
  ]
}

test "the P.S. names the doubted things that have no part in his theory" {
  expect written(List.filled(4, "A turnip, the roof, wobble.")).last()
    == "P.S. I was not taken in by TURNIP, WOBBLE."
  expect written(List.filled(4, "The roof.")).all(paragraph => not paragraph.starts_with("P.S."))
}

test "he makes do when little or nothing jumped" {
  expect written(["No."])[0].starts_with("The needle never jumped.")
  expect written(["The roof."])[0]
    == "It is my finding that the subject did something, somewhere about the ROOF, acting alone."
}

test "the report names all of his theory, and only its P.S. names what didn't jump" (
  truth: Afternoon,
  answers: Answers,
  thought: Thought?,
) {
  whole = sat_through(truth, answers, thought).transcript
  for count in 1..=whole.size {
    so_far = whole[..count]
    found = theory.form_theory(so_far)
    jumps = so_far.flat_map(each => each.asked + each.said).filter(each => each.level >= 30)
    var paragraphs = write_up(so_far, found)
    dismissed = doubted_by_model(so_far).filter(thing => not named_in(paragraphs[0]).has(thing))
    if not dismissed.is_empty() {
      expect paragraphs.pop() == "P.S. I was not taken in by {dismissed.join(", ").upper_ascii()}."
    }

    expect named_in(paragraphs.join(" ")).all(thing => jumps.any(jump => jump.thing == thing))
    expect named_in(paragraphs[0]) == found.evidence().map(reading => reading.thing)
    expect paragraphs[0].starts_with("The needle never jumped.") == jumps.is_empty()
  }
}

fn named_in(text: Str) -> List<Text> {
  spoken = text.words().map(word => word.trim_chars(ascii_set(".,'0123456789")))
  spoken
    .filter(word => word.size > 1 and word == word.upper_ascii())
    .map(word => word.lower_ascii())
}

test "a thing keeps the kind that it had when you first spoke of it clearly" {
  expect written(["No.", "gazebo", "tea in the gazebo", "with the gazebo"])[0]
    .contains("somewhere about the GAZEBO, acting alone.")
}

test "he still has a finding if he doubts all that a thought made jump" {
  var session = after([])
  _ = session.think("the cake")
  for things in ["a sock, a turnip", "a sock", "a turnip", "a sock, a turnip"] {
    session.answer("The weather, {things}.")
  }

  so_far = session.transcript_if_left()
  expect write_up(so_far, theory.form_theory(so_far)) == [
    "It is my finding that the subject did something, acting alone.",
    "I recommend a second, longer interview.",
    "P.S. I was not taken in by SOCK, TURNIP, WEATHER.",
  ]
}
