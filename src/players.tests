// Generated players, for the tests that try whole interviews.
import ./interview { Interview }
import ./memories { Afternoon }

// Few enough that answers keep meeting, but of every kind: guilty, on his cards, in his line-ups,
// harmless, unknown to the lexicon and mere grammar.
pub type Word =
  | cake
  | sponge
  | marmalade
  | fork
  | toast
  | weather
  | roof
  | pigeon
  | turnip
  | llama
  | gerald
  | shed
  | zoo
  | tuba
  | wobble
  | gazebo
  | the
  | near

pub type Answer = List<Word> where it.size <= 16
pub type Answers = [Answer; 13]

pub fn typed(answer: Answer) -> Text { answer.map(word => word.name).join(" ") }

pub fn sat_through(truth: Afternoon, answers: Answers) -> Interview {
  var session = Interview.new(truth.guilty_mind())
  for answer in answers { session.answer(typed(answer)) }
  session
}

// The words that stand for another, written out from the owner's list.
pub table Twin | other: Str  | usual: Str {
  circumflex   | "gâteau"    | "gateau"
  french       | "gâteaux"   | "gateau"
  half_french  | "gateaux"   | "gateau"
  elevator     | "elevator"  | "lift"
  cellar       | "cellar"    | "basement"
  closet       | "closet"    | "cupboard"
  rooftop      | "rooftop"   | "roof"
  caretaker    | "caretaker" | "janitor"
}
