import ./doubts_model { doubted_by_model }
import ./memories { Afternoon }
import ./players { Answers, sat_through }
import ./samples { exchange }

fn topic(so_far: [Exchange]) -> Text? { best_lead(so_far)?.thing }

test "a reading of 30 is a lead, and 29 isn't" {
  expect topic([exchange("traffic", 30)]) == "jam"
  expect topic([exchange("traffic", 29, [("llama", 29)])]) is none
}

test "leads fade by 3 a question, and of equals he takes the first" {
  expect topic([exchange("traffic", 53), exchange("fern", 50)]) == "jam"
  expect topic([exchange("traffic", 52), exchange("fern", 50)]) == "mouse"
}

test "your own leads start 4 higher" {
  expect topic([exchange("traffic", 57), exchange("fern", 0, [("llama", 50)])]) == "jam"
  expect topic([exchange("traffic", 56), exchange("fern", 0, [("llama", 50)])]) == "llama"
}

test "he takes the last noun of an answer during a jump, or else its last word" {
  expect topic([exchange("traffic", 50, [("llama", 0), ("tuba", 0), ("wobble", 0)])]) == "tuba"
  expect topic([exchange("traffic", 50, [("wibble", 0), ("wobble", 0)])]) == "wobble"
  expect topic([exchange("traffic", 50, [("llama", 0), ("traffic", 0)])]) == "llama"
  expect topic([exchange("traffic", 50, [("llama", 0), ("tuba", 0)]), exchange("tuba", 0)]) == "jam"
}

test "after two of your topics, only the pin keeps him from his cards" {
  led = [exchange("traffic", 40), exchange("llama", 0)]
  expect topic(led + [exchange("fern", 0, [("shed", 99)])]) == "shed"
  expect topic(led + [exchange("tuba", 0, [("shed", 99)])]) == "jam"
  expect topic(led + [exchange("tuba", 0, [("shed", 100)])]) == "shed"
}

// Drags a thing in twice, while the needle lies still.
fn rehearsing(thing: Str) -> List<Exchange> {
  [exchange("weather", 0, [(thing, 0)]), exchange("stapler", 0, [(thing, 0)])]
}

test "he drops your lead to a thing that he doubts, and takes no other word in its place" {
  last = exchange("traffic", 50, [("llama", 0), ("tuba", each(0, 60))])
  expect topic(rehearsing("tuba") + [last]) == "jam"
  expect topic(rehearsing("llama") + [last]) == "tuba"
}

test "a lead that you gave him before the doubt is dropped too" {
  expect topic([exchange("traffic", 50, [("tuba", 90)])] + rehearsing("tuba")) == "jam"
}

test "his cards still lead from a doubted thing, and to one" {
  expect topic(rehearsing("traffic") + [exchange("fern", 0, [("traffic", 50)])]) == "jam"
  lead = best_lead(rehearsing("jam") + [exchange("traffic", 50, [("jam", 0)])])
  expect lead == Lead { thing: "jam", purpose: :follow_up("traffic"), strength: 50 }
}

// Every lead that NOTES.md gives him, with its strength. This shares nothing with `best_lead` but
// the cards.
fn modelled_leads(so_far: [Exchange]) -> List<(Text, Int)> {
  topics = so_far.map(exchange => exchange.question.stressed[0])
  is_wary =
    so_far.size >= 2 and so_far.last_items(2).all(each => each.question.purpose is :volunteered)
  doubted = doubted_by_model(so_far)
  var all = List<(Text, Int)>()
  for at, exchange in so_far {
    fade = 3 * (so_far.size - 1 - at)
    jumps = (exchange.asked + exchange.said).filter(reading => reading.level >= 30)
    peak = jumps.map(jump => jump.level).max() else continue
    for word in exchange.said {
      if not doubted.has(word.thing) and word.level >= if is_wary { 100 } else { 30 } {
        all.push((word.thing, word.level + 4 - fade))
      }
    }

    fresh = exchange.mentions.filter(mention => not topics[..at + 1].has(mention.thing))
    nouns = fresh.filter(mention => mention.sense.kind != :stray)
    if not is_wary and (fresh + nouns).last() is some(last) and not doubted.has(last.thing) {
      all.push((last.thing, peak + 4 - fade))
    }

    for jump in jumps {
      card = Card.from_name(jump.thing) else continue
      for related in card.see_also() { all.push((related.name, jump.level - fade)) }
    }
  }

  all.filter(((thing, _)) => not topics.has(thing))
}

test "for ten questions he takes his strongest lead, or else his next card" (
  truth: Afternoon,
  answers: Answers,
) {
  whole = sat_through(truth, answers).transcript
  for at in 0..10 {
    topics = whole[..at].map(exchange => exchange.question.stressed[0])
    strongest = modelled_leads(whole[..at]).max_by(lead => lead.1)?.0
    next_card = Card.all.map(card => "{card.name}").first_where(name => not topics.has(name))
    expect whole[at].question.stressed.first() == (strongest else next_card)
  }
}
