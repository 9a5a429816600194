// Which of your things the examiner has stopped believing in. This comes from the transcript alone.
import ./transcript { Exchange, list_in_capitals }

// Dragging a thing in this often makes it sound rehearsed.
const rehearsal_count = 3

pub type Doubts {
  drags: Map<Text, Int>,  // how often you've dragged each thing in, in the order of the first time
  invented: Set<Text>,    // what you couldn't back up when he asked
}

pub fn Doubts.new(so_far: [Exchange]) -> Doubts uses nothing {
  claim every thing: Text { result.has(thing) == is_doubted(so_far, thing) }
  claim every thing: Text { result.things().has(thing) == is_doubted(so_far, thing) }
  claim every thing: Text {
    result.dragged_in_twice().has(thing) == (times_dragged(so_far, thing) == 2)
  }

  var drags = Map<Text, Int>(), invented = Set<Text>()
  for at, exchange in so_far {
    invariant every thing: Text {
      (drags.get(thing) else 0) == times_dragged(so_far[..at], thing)
    }

    invariant every _, count in drags { count > 0 }
    invariant every thing: Text { invented.has(thing) == is_invented(so_far[..at], thing) }
    invariant every thing in invented { drags.has(thing) }

    if unsupported_topic(exchange) is some(thing) and drags.has(thing) { invented.add(thing) }
    tally(edit drags, dragged_in(exchange))
  }

  Doubts { drags, invented }
}

fn tally(edit counts: Map<Text, Int>, things: Set<Text>) {
  proved require every _, count in counts { 0 < count < Int.max_value() }
  claim every _, count in counts { count > 0 }
  claim every thing: Text {
    (counts.get(thing) else 0)
      == ((old counts).get(thing) else 0) + if things.has(thing) { 1 } else { 0 }
  }

  for thing in things { counts.increment(thing) }
}

// The things that the answer names and the question didn't stress.
fn dragged_in(exchange: Exchange) -> Set<Text> {
  claim every thing: Text { result.has(thing) == drags_in(exchange, thing) }

  named = exchange.said.map(reading => reading.thing)
  Set.of(named.filter(thing => not exchange.question.stressed.has(thing)))
}

// What he asked about, if you answered and named nothing else. A line-up needs no backing up.
fn unsupported_topic(exchange: Exchange) -> Text? {
  if exchange.answer is none or exchange.question.purpose is :line_up { return none }
  topic = exchange.question.stressed[0]
  if exchange.said.all(reading => reading.thing == topic) { topic } else { none }
}

pub fn Doubts.has(self, thing: Str) -> Bool {
  (@drags.get(thing) else 0) >= rehearsal_count or @invented.has(thing)
}

// All that he doubts, in the order that you first dragged it in.
pub fn Doubts.things(self) -> List<Text> { @drags.keys().filter(thing => @has(thing)) }

// In the same order, whether or not he doubts them.
pub fn Doubts.dragged_in_twice(self) -> List<Text> {
  @drags.keys().filter(thing => @drags.get(thing) == 2)
}

// What he says after the latest answer, if it gave him new doubts.
pub fn objection(so_far: [Exchange]) -> Text? uses nothing {
  last = try so_far.last()
  earlier = Doubts.new(so_far[..so_far.size - 1])
  fresh = Doubts.new(so_far).things().filter(thing => not earlier.has(thing))
  if fresh.is_empty() { return none }

  // An answer that names nothing else drags nothing in, so he never has both reasons at once.
  if unsupported_topic(last) is none {
    "{list_in_capitals(fresh)}. That makes three times. Rehearsed, I think."
  } else {
    "{list_in_capitals(fresh)}. And nothing to say about it. Invented, I think."
  }
}

// The number is written out, so that a slip in the constant above breaks the proof.
pub spec fn is_doubted(so_far: [Exchange], thing: Str) -> Bool {
  times_dragged(so_far, thing) >= 3 or is_invented(so_far, thing)
}

spec fn times_dragged(so_far: [Exchange], thing: Str) -> Int {
  so_far.count(exchange => drags_in(exchange, thing))
}

spec fn drags_in(exchange: Exchange, thing: Str) -> Bool {
  (any reading in exchange.said { reading.thing == thing })
    and every word in exchange.question.stressed { word != thing }
}

spec fn is_invented(so_far: [Exchange], thing: Str) -> Bool {
  last = so_far.last() else return false
  earlier = so_far[..so_far.size - 1]
  is_asked = last.question.purpose is not :line_up and last.question.stressed[0] == thing
  is_unsupported = last.answer is not none and every reading in last.said { reading.thing == thing }
  is_invented(earlier, thing) or (is_asked and is_unsupported and times_dragged(earlier, thing) > 0)
}

// Nothing that's said later takes a doubt away.
pub proof fn a_doubt_lasts(so_far: [Exchange], count: Size, thing: Str) {
  require count <= so_far.size and is_doubted(so_far[..count], thing)
  claim is_doubted(so_far, thing)

  if count < so_far.size { a_doubt_lasts(so_far[..so_far.size - 1], count, thing) }
}
