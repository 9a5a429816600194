// A plain model of his doubts, for the tests to compare with. It's written from the owner's words,
// and has to share nothing with doubts.stet.
import ./transcript { Exchange }

// Each thing that was dragged in, once for each time.
pub fn drags_by_model(so_far: [Exchange]) -> List<Text> {
  so_far.flat_map(exchange => {
    named = exchange.mentions.map(mention => mention.thing)
    named.filter(thing => not exchange.asked.any(reading => reading.thing == thing))
  })
}

// All that he doubts, in the order that it was first dragged in.
pub fn doubted_by_model(so_far: [Exchange]) -> List<Text> {
  drags = drags_by_model(so_far)
  var doubted = List<Text>()
  for thing in drags {
    var is_doubted = drags.count(other => other == thing) >= 3
    for at, exchange in so_far.first_items(10) {
      is_asked = exchange.question.stressed.has(thing) and drags_by_model(so_far[..at]).has(thing)
      is_backed_up = exchange.mentions.any(mention => mention.thing != thing)
      if is_asked and exchange.answer is not none and not is_backed_up { is_doubted = true }
    }

    if is_doubted { doubted.push_unique(thing) }
  }

  doubted
}
