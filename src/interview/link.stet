// The link that an answer makes.
part of interview

// An answer ties what it mentions together, and to the word in the question that struck you most.
fn link_from(exchange: Exchange, at: Size) -> Link {
  claim result.origin == :answer(at)

  // It has just the things that you mentioned, and the word of his that read highest, counted once.
  spec mentioned = exchange.said.map(reading => reading.thing)
  claim if exchange.asked.is_empty() { result.things == mentioned }
  claim every top, topic in exchange.asked {
    if is_first_highest(exchange.asked, top) {
      result.things
        == if mentioned.has(topic.thing) { mentioned } else { mentioned + [topic.thing] }
    }
  }

  // The gap is 8 for up to five things. Each further thing adds 4, up to 40.
  claim result.gap == min(8 + 4 * max(result.things.size - 5, 0), 40)

  var things = exchange.said.map(reading => reading.thing)
  if exchange.asked.max_by(reading => reading.level) is some(topic) {
    things.push_unique(topic.thing)
  }

  Link { things, gap: gap_among(things.size), origin: :answer(at) }
}

spec fn is_first_highest(readings: [Reading], top: Int) -> Bool {
  highest = readings.get(top) else return false
  every at, other in readings {
    if at < top { other.level < highest.level } else { other.level <= highest.level }
  }
}

// Up to five things link tightly. Rambling spreads your nerves thinner.
fn gap_among(thing_count: Size) -> Gap { (4 * (thing_count - 3)).clamp(8, 40) }
