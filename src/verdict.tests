import ./interview { Interview }

// Answers the first questions that jump with these replies, and all others with "No."
fn outcome(truth: Afternoon, replies: [Str], from_level: Int) -> Verdict {
  var session = Interview.new(truth.guilty_mind()), used = 0
  while session.question() is some(question) {
    is_hot = session.read_needle(question.stressed).any(reading => reading.level >= from_level)
    if is_hot and replies.get(used) is some(reply) {
      session.answer(reply)
      used += 1
    } else {
      session.answer("No.")
    }
  }

  mark(theory.form_theory(session.transcript), truth).verdict(has_fled: false)
}

const story = "I was in the shed with Gerald and a trombone."

test "plain denials get you caught" (truth: Afternoon) { expect outcome(truth, [], 0) == :caught }

test "a good story at the last moment spoils his case" (truth: Afternoon) {
  // He asks about the last thing, and doubts it, so that mustn't be part of the story.
  expect outcome(truth, ["{story} And a turnip."], 100) == :not_proven
}

test "keeping the decoys warm gets you off" (truth: Afternoon) {
  decoys: List<Str> = ["A turnip.", "Marmalade in a sock.", "No.", "A hat.", "A banana, a pie."]
  expect outcome(truth, decoys + ["An egg.", "A boat."], 30) == :got_away
}

test "letting him close and then leading him off is the perfect crime" (truth: Afternoon) {
  warm_decoy = match truth.blunder {
    :sprayed_crumbs => "I keep crumbs in my hat."
    :kept_ribbon => "I keep a ribbon in my hat."
    :hid_swan => "I keep sugar in my hat."
  }

  replies: List<Str> = ["A turnip.", "No.", "A sock.", "No.", story, warm_decoy]
  expect outcome(truth, replies, 30) == :perfect_crime
}

test "calling it a gateau fools nobody" (truth: Afternoon) {
  found = Theory {
    deed: Reading { thing: "gateau", level: 96 },
    motive: none,
    place: none,
    tool: none,
    accomplice: none,
  }

  expect mark(found, truth).verdict(has_fled: false) == :not_proven
}
