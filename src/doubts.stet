// Which of your things the examiner has stopped believing in. This comes from the transcript alone.
import ./transcript { Exchange, in_capitals }

// Dragging a thing in this often makes it sound rehearsed.
const rehearsal_count = 3

pub type Doubts {
  drags: Map<Text, Int>,  // how often you've dragged each thing in, in the order of the first time
  invented: Set<Text>,    // what you couldn't back up when he asked
}

pub fn Doubts.new(so_far: [Exchange]) -> Doubts uses nothing {
  var drags = Map<Text, Int>(), invented = Set<Text>()
  for exchange in so_far {
    if unsupported_topic(exchange) is some(thing) and drags.has(thing) { invented.add(thing) }
    for thing in dragged_in(exchange) { drags.increment(thing) }
  }

  Doubts { drags, invented }
}

// The things that the answer names and the question didn't stress.
fn dragged_in(exchange: Exchange) -> Set<Text> {
  named = exchange.said.map(reading => reading.thing)
  Set.of(named.filter(thing => not exchange.question.stressed.has(thing)))
}

// What he asked about, if you answered and named nothing else. A line-up needs no backing up.
fn unsupported_topic(exchange: Exchange) -> Text? {
  if exchange.answer is none or exchange.question.purpose is :line_up { return none }
  topic = exchange.question.stressed[0]
  if exchange.said.all(reading => reading.thing == topic) { topic } else { none }
}

pub fn Doubts.has(self, thing: Str) -> Bool {
  (@drags.get(thing) else 0) >= rehearsal_count or @invented.has(thing)
}

// All that he doubts, in the order that you first dragged it in.
pub fn Doubts.things(self) -> List<Text> { @drags.keys().filter(thing => @has(thing)) }

// In the same order, whether or not he doubts them.
pub fn Doubts.dragged_in_twice(self) -> List<Text> {
  @drags.keys().filter(thing => @drags.get(thing) == 2)
}

// What he says after the latest answer, if it gave him new doubts.
pub fn objection(so_far: [Exchange]) -> Text? uses nothing {
  last = try so_far.last()
  earlier = Doubts.new(so_far[..so_far.size - 1])
  fresh = Doubts.new(so_far).things().filter(thing => not earlier.has(thing))
  if fresh.is_empty() { return none }

  // An answer that names nothing else drags nothing in, so he never has both reasons at once.
  if unsupported_topic(last) is none {
    "{in_capitals(fresh)}. That makes three times. Rehearsed, I think."
  } else {
    "{in_capitals(fresh)}. And nothing to say about it. Invented, I think."
  }
}
