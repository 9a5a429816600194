// Interviews and exchanges that tests spell out by hand. Generated ones are in players.tests.
import ./cards { Card }
import ./interview { Interview }
import ./lexicon { Sense }
import ./memories { Afternoon }
import ./mind { Mind }
import ./transcript { Exchange, Purpose, Question, Reading }
import ./words { Mention }

// A Friday for the tests that name its details.
pub const on_the_roof = Afternoon {
  hideout: :roof,
  cutlery: :ruler,
  witness: :pigeon,
  blunder: :hid_swan,
}

// The interview once you've given these answers, with this on your mind.
pub fn after(answers: [Str], guilty: Mind = Afternoon.from_seed(1).guilty_mind()) -> Interview {
  var session = Interview.new(guilty)
  for answer in answers { session.answer(answer) }
  session
}

// He stresses some words, which read this level. Then you say some things, each with its own.
pub fn exchange(words: Str, level: Int = 0, said: [(Str, Int)] = []) -> Exchange {
  stressed = words.words().map(word => "{word}")
  Exchange {
    question: Question { purpose: purpose_of(stressed), text: "", stressed },
    asked: stressed.map(thing => Reading { thing, level }),
    answer: "",
    mentions: said.map(((thing, _)) => Mention {
      thing,
      sense: lexicon.sense_of(thing) else Sense { kind: :stray },
    }),
    said: said.map(((thing, reading)) => Reading { thing, level: reading }),
  }
}

// Several words make a line-up, and a word that isn't on his cards is one of your topics.
fn purpose_of(stressed: [Text]) -> Purpose {
  if stressed.size > 1 { return :line_up }
  if Card.from_name(stressed[0]) is none { :volunteered } else { :routine }
}
