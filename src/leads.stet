// Which jump the examiner follows next.
import ./cards { Card }
import ./doubts { Doubts, is_doubted }
import ./transcript { Exchange, Purpose, pin_level, was_asked }

// He likes what you bring up yourself a little better than his own cards.
const volunteered_bonus = 4

// A lead loses this much with each question that goes by.
const staleness = 3

// After this many of your topics in a row, he suspects that he's being led.
const patience = 2

pub data Lead { thing: Text, purpose: Purpose, strength: Int }

// Of equally strong leads, he takes the first.
pub fn best_lead(so_far: [Exchange]) -> Lead? {
  claim if result is some(lead) { not was_asked(so_far, lead.thing) }
  claim result?.purpose != :line_up

  // He follows no lead of yours to a thing that he doubts.
  claim if result is some(lead) and lead.purpose is :volunteered {
    not is_doubted(so_far, lead.thing)
  }

  // He has no hunches: without a jump, he has no lead.
  claim result is none or any exchange in so_far { has_jump(exchange) }

  is_wary = is_out_of_patience(so_far)
  doubts = Doubts.new(so_far)
  var open = List<Lead>()
  for at, exchange in so_far {
    age = so_far.size - 1 - at
    for lead in leads_from(exchange, so_far[..at + 1], is_wary) {
      if was_asked(so_far, lead.thing) { continue }
      if lead.purpose is :volunteered and doubts.has(lead.thing) { continue }
      open.push(Lead { ..lead, strength: lead.strength - staleness * age })
    }
  }

  open.max_by(lead => lead.strength)
}

pub fn is_out_of_patience(so_far: [Exchange]) -> Bool {
  so_far.last_items(patience).count(each => each.question.purpose is :volunteered) == patience
}

// `until_then` is the transcript up to the end of this exchange.
fn leads_from(exchange: Exchange, until_then: [Exchange], is_wary: Bool) -> List<Lead> {
  claim result.is_empty() or has_jump(exchange)
  claim every lead in result { 0 <= lead.strength <= 104 and lead.purpose is not :line_up }

  jumps = exchange.readings().filter(reading => reading.is_jump())
  if jumps.is_empty() { return [] }
  var leads = List<Lead>()

  // However wary he is, he can't ignore a word that hits the pin.
  for slip in exchange.said {
    if slip.is_jump() and (not is_wary or slip.level == pin_level) {
      leads.push(volunteered(slip.thing, slip.level))
    }
  }

  if not is_wary and most_striking(exchange, until_then) is some(thing) {
    leads.push(volunteered(thing, exchange.peak()))
  }

  for jump in jumps {
    card = Card.from_name(jump.thing) else continue
    for next in card.see_also() {
      leads.push(Lead { thing: next.name, purpose: :follow_up(jump.thing), strength: jump.level })
    }
  }

  leads
}

fn volunteered(thing: Str, level: Int) -> Lead {
  Lead { thing, purpose: :volunteered, strength: level + volunteered_bonus }
}

// He notes one new thing from each answer: the last noun, or else the last word of any sort.
// Once he has asked about that, he doesn't go back for the others.
fn most_striking(exchange: Exchange, until_then: [Exchange]) -> Text? {
  fresh = exchange.mentions.filter(mention => not was_asked(until_then, mention.thing))
  (fresh.last_where(mention => mention.sense.kind is not :stray) else fresh.last())?.thing
}

spec fn has_jump(exchange: Exchange) -> Bool {
  any reading in exchange.asked + exchange.said { reading.level >= 30 }
}
