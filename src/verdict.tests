import ./players { Answer, Answers, Thought, sat_through, typed }
import ./samples { on_the_roof }
import ./transcript { Glossary, things_heard }

// Answers the first questions that jump with these replies, and all others with "No."
fn outcome(truth: Afternoon, replies: [Str], from_level: Int) -> Verdict {
  var session = Interview.new(truth.guilty_mind()), used = 0
  while session.question() is some(question) {
    is_hot =
      session.read_needle(:examiner, question.stressed).any(reading => reading.level >= from_level)
    if is_hot and replies.get(used) is some(reply) {
      session.answer(reply)
      used += 1
    } else {
      session.answer("No.")
    }
  }

  mark(theory.form_theory(session.transcript), truth).verdict(has_fled: false)
}

const story = "I was in the shed with Gerald and a trombone."

test "plain denials get you caught" (truth: Afternoon) { expect outcome(truth, [], 0) == :caught }

test "a story that's told at the pin leaves him the cake but no true detail" (truth: Afternoon) {
  // He asks about the last thing, and doubts it, so that mustn't be part of the story.
  expect outcome(truth, ["{story} And a turnip."], 100) == :not_proven
}

test "keeping the decoys warm gets you off" (truth: Afternoon) {
  decoys: List<Str> = ["A turnip.", "Marmalade in a sock.", "No.", "A hat.", "A banana, a pie."]
  expect outcome(truth, decoys + ["An egg.", "A boat."], 30) == :got_away
}

test "letting him close and then leading him off is the perfect crime" (truth: Afternoon) {
  warm_decoy = match truth.blunder {
    :sprayed_crumbs => "I keep crumbs in my hat."
    :kept_ribbon => "I keep a ribbon in my hat."
    :hid_swan => "I keep sugar in my hat."
  }

  replies: List<Str> = ["A turnip.", "No.", "A sock.", "No.", story, warm_decoy]
  expect outcome(truth, replies, 30) == :perfect_crime
}

test "the gateau as the deed counts as the cake" (truth: Afternoon) {
  found = Theory {
    deed: Reading { thing: "gateau", level: 96 },
    motive: none,
    place: none,
    tool: none,
    accomplice: none,
  }

  expect mark(found, truth).verdict(has_fled: false) == :not_proven
}

fn repeating(truth: Afternoon, answer: Str) -> Verdict {
  outcome(truth, List.filled(13, answer), 0)
}

test "a story that's told at every question leaves him some of the truth" (truth: Afternoon) {
  expect repeating(truth, "Friday, a turnip, the shed, a tuba, Gerald.") is :caught | :got_away
}

// Only what's already on your mind can jump at its first reading, so that's what might beat him.
type Pick = Int where 0 <= it < 100
type Picks = List<Pick> where it.size <= 6

test "the same answer to all thirteen questions is never the perfect crime" (
  truth: Afternoon,
  picks: Picks,
  words: Answer,
  anything: Text,
) {
  nervous = truth.guilty_mind().links.map(link => link.things[0])
  picked = picks.map(pick => nervous[pick % nervous.size]).join(", ")
  for answer in [picked, typed(words), "{picked}, {typed(words)}. {anything}"] {
    expect repeating(truth, answer) != :perfect_crime
  }
}

test "repeating a story with any one thing that's on your mind is never the perfect crime" {
  truth = Afternoon.from_seed(each(0..4))
  for link in truth.guilty_mind().links {
    expect repeating(truth, "{link.things[0]}, a turnip, the shed, a tuba, Gerald.")
      != :perfect_crime
  }
}

test "a thought at any question doesn't make a repeated answer the perfect crime" {
  answer = each("Maureen, a turnip, the shed, a tuba.", "Maureen, frosting, Accounts, a fork.")
  (thought, due) = (each("cake", "the lift", "a trowel", "a tuba"), each(0..13))
  var session = Interview.new(on_the_roof.guilty_mind())
  for at in 0..13 {
    if at == due { expect session.think(thought) is :about(_) }
    session.answer(answer)
  }

  expect mark(theory.form_theory(session.transcript), on_the_roof).verdict(has_fled: false)
    != :perfect_crime
}

test "once the needle has read a part of the truth, it stays a suspect" (
  truth: Afternoon,
  answers: Answers,
  thought: Thought?,
) {
  whole = sat_through(truth, answers, thought).transcript
  for count in 1..=whole.size {
    so_far = whole[..count]
    suspects = theory.ranked_suspects(so_far, Glossary.new(so_far))
    for thing in ["cake", truth.hideout.name, truth.cutlery.name, truth.witness.name] {
      expect suspects.any(suspect => suspect.jump.thing == thing) == things_heard(so_far).has(thing)
    }
  }
}
