// Generated players, for the tests that try whole interviews.
import ./interview { Interview }
import ./memories { Afternoon }

// Few enough that answers keep meeting, but of every kind: guilty, on his cards, in his line-ups,
// harmless, unknown to the lexicon and mere grammar.
pub type Word =
  | cake
  | sponge
  | marmalade
  | fork
  | toast
  | weather
  | roof
  | pigeon
  | turnip
  | llama
  | gerald
  | shed
  | zoo
  | tuba
  | wobble
  | gazebo
  | the
  | near

pub type Answer = List<Word> where it.size <= 16
pub type Answers = [Answer; 13]

pub fn typed(answer: Answer) -> Text { answer.map(word => word.name).join(" ") }

// What you try to think of, and at which question.
pub data Thought { at: Turn, word: Word }
pub type Turn = Int where 0 <= it < 13

pub fn think_if_due(edit session: Interview, thought: Thought?) {
  if thought is some(due) and due.at == session.transcript.size { _ = session.think(due.word.name) }
}

pub fn sat_through(truth: Afternoon, answers: Answers, thought: Thought? = none) -> Interview {
  var session = Interview.new(truth.guilty_mind())
  for answer in answers {
    think_if_due(edit session, thought)
    session.answer(typed(answer))
  }

  session
}
