// Generated players, for the tests that try whole interviews.
import unicode
import ./interview { Interview }
import ./memories { Afternoon }
import ./transcript { Exchange }

// Few enough that answers keep meeting, but of every kind: guilty, on his cards, in his line-ups,
// harmless, unknown to the lexicon and mere grammar.
pub type Word =
  | cake
  | sponge
  | marmalade
  | fork
  | toast
  | weather
  | roof
  | pigeon
  | turnip
  | llama
  | gerald
  | shed
  | zoo
  | tuba
  | wobble
  | gazebo
  | the
  | near

pub type Answer = List<Word> where it.size <= 16
pub type Answers = [Answer; 13]

pub fn typed(answer: Answer) -> Text { answer.map(word => word.name).join(" ") }

// What you try to think of, and at which question.
pub data Thought { at: Turn, word: Word }
pub type Turn = Int where 0 <= it < 13

pub fn think_if_due(edit session: Interview, thought: Thought?) {
  if thought is some(due) and due.at == session.transcript.size { _ = session.think(due.word.name) }
}

pub fn sat_through(truth: Afternoon, answers: Answers, thought: Thought? = none) -> Interview {
  var session = Interview.new(truth.guilty_mind())
  for answer in answers {
    think_if_due(edit session, thought)
    session.answer(typed(answer))
  }

  session
}

// Each thing that was dragged in, once for each time. This and the model below are written from the
// owner's words, and share nothing with doubts.stet.
pub fn drags_by_model(so_far: [Exchange]) -> List<Text> {
  so_far.flat_map(exchange => {
    named = exchange.mentions.map(mention => mention.thing)
    named.filter(thing => not exchange.asked.any(reading => reading.thing == thing))
  })
}

pub fn doubted_by_model(so_far: [Exchange]) -> List<Text> {
  drags = drags_by_model(so_far)
  var doubted = List<Text>()
  for thing in drags {
    var is_doubted = drags.count(other => other == thing) >= 3
    for at, exchange in so_far.first_items(10) {
      is_asked = exchange.question.stressed.has(thing) and drags_by_model(so_far[..at]).has(thing)
      is_backed_up = exchange.mentions.any(mention => mention.thing != thing)
      if is_asked and exchange.answer is not none and not is_backed_up { is_doubted = true }
    }

    if is_doubted { doubted.push_unique(thing) }
  }

  doubted
}

// The words that stand for another, written out from the owner's list.
pub table Twin | other: Str  | usual: Str {
  circumflex   | "gâteau"    | "gateau"
  french       | "gâteaux"   | "gateau"
  half_french  | "gateaux"   | "gateau"
  elevator     | "elevator"  | "lift"
  cellar       | "cellar"    | "basement"
  closet       | "closet"    | "cupboard"
  rooftop      | "rooftop"   | "roof"
  caretaker    | "caretaker" | "janitor"
}

// Every character that has a Unicode property.
pub fn chars_of(property: Str) -> List<Char> {
  ranges = unicode.property_ranges(property) else panic("it's a property")
  var chars = List<Char>()
  for range in ranges.chunks(2) {
    for code in range[0]..=range[1] { chars.push(Char.of(u32(code)) else panic("it's a Char")) }
  }

  chars
}
