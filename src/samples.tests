// Interviews that tests spell out by hand. The generated ones are in players.tests.
import ./interview { Interview }
import ./memories { Afternoon }
import ./mind { Mind }

// A Friday for the tests that name its details.
pub const on_the_roof = Afternoon {
  hideout: :roof,
  cutlery: :ruler,
  witness: :pigeon,
  blunder: :hid_swan,
}

// The interview once you've given these answers, with this on your mind.
pub fn after(answers: [Str], guilty: Mind = Afternoon.from_seed(1).guilty_mind()) -> Interview {
  var session = Interview.new(guilty)
  for answer in answers { session.answer(answer) }
  session
}
