// How the examiner picks his next question. He has the transcript and his cards, and nothing else.
import ./cards { Card, LineUp }
import ./doubts { Doubts, is_doubted }
import ./leads { Lead }
import ./lexicon { Kind }
import ./transcript {
  Exchange, Glossary, Question, list_in_capitals, jump_level, pin_level, was_asked,
}

// A baker's dozen.
pub const question_count = 13

// How many of your own things he adds to each line-up.
const guest_count = 2

// Returns none when the interview is over.
pub fn next_question(so_far: [Exchange]) -> Question? uses nothing {
  proved require has_single_topics(so_far)
  claim never panics
  claim terminates
  claim (result is none) == (so_far.size >= 13)

  claim if result is some(question) { (question.purpose is :line_up) == (so_far.size >= 10) }

  // Each of the first ten questions has one topic, which he hasn't asked about before.
  claim if so_far.size < 10 and result is some(question) {
    question.stressed.size == 1
      and every earlier in so_far { not earlier.question.stressed.has(question.stressed[0]) }
  }

  if so_far.size >= question_count { return none }
  first_line_up = question_count - LineUp.all.size
  if so_far.size < first_line_up { return topic_question(so_far) }
  line_up_question(so_far, LineUp.all[so_far.size - first_line_up])
}

fn topic_question(so_far: [Exchange]) -> Question {
  proved require has_single_topics(so_far) and so_far.size < 10

  lead = leads.best_lead(so_far) else next_on_list(so_far)
  text = "{remark(so_far)} {bridge(so_far, lead)} {wording(so_far, lead.thing)}"
  Question { purpose: lead.purpose, text: text.words().list().join(" "), stressed: [lead.thing] }
}

fn line_up_question(so_far: [Exchange], line_up: LineUp) -> Question {
  usual = cards.usual_suspects(line_up).words().map(word => "{word}")
  stressed = usual + guests(so_far, line_up.kind, usual)
  list = list_in_capitals(stressed)
  text = "{remark(so_far)} {line_up.preamble} {list}. {cards.closing_words(line_up)}"
  Question { purpose: :line_up, text, stressed }
}

// The things of this kind that you mentioned while the needle was highest. Of equals, he takes the
// most recent. He passes over any that he doubts.
fn guests(so_far: [Exchange], kind: Kind, usual: [Text]) -> List<Text> {
  // His theory goes by the same glossary, so it can use a jump at any of them.
  claim every thing in result { Glossary.new(so_far).sense(thing).kind == kind }
  claim every thing in result { not is_doubted(so_far, thing) }

  glossary = Glossary.new(so_far)
  doubts = Doubts.new(so_far)
  var chosen = List<Text>()
  for exchange in so_far.reversed().sorted_by(each => -each.peak()) {
    for mention in reverse exchange.mentions {
      if chosen.size == guest_count { return chosen }
      if doubts.has(mention.thing) { continue }
      if glossary.sense(mention.thing).kind == kind and not usual.has(mention.thing) {
        chosen.push_unique(mention.thing)
      }
    }
  }

  chosen
}

fn next_on_list(so_far: [Exchange]) -> Lead {
  proved require has_single_topics(so_far) and so_far.size < 10

  proof a_card_is_left(so_far)
  card = Card.all.first_where(card => not was_asked(so_far, card.name))
    else panic("there are more cards than questions")
  Lead { thing: card.name, purpose: :routine, strength: 0 }
}

// Goes through the choices as the interview goes on, so that he seldom repeats himself.
fn vary(choices: [Str], turn: Size) -> Text { choices[turn % choices.size] }

// What he makes of an exchange.
type Impression = alarming | silent | long_winded | promising | dull

fn impression(exchange: Exchange) -> Impression {
  if exchange.peak() == pin_level { return :alarming }
  if exchange.answer is some(answer) and answer.is_blank() { return :silent }
  if exchange.mentions.size > 6 { return :long_winded }
  if exchange.peak() >= jump_level { :promising } else { :dull }
}

fn remark(so_far: [Exchange]) -> Text {
  last = so_far.last() else return "Just relax. These are only words."
  choices: List<Str> = match impression(last) {
    :alarming => ["Good heavens. That was a new needle.", "I have never heard it go 'ting'."]
    :silent => ["Subject says nothing.", "Subject looks at the door.", "Subject swallows."]
    :long_winded => ["Slower, please, I have only the one pencil.", "I shall put 'et cetera'."]
    :promising => [
      "Well, well.",
      "Pay no attention to the ink.",
      "I shall just underline that.",
      "Mm.",
      "You seem to be steaming slightly.",
      "That is only the machine settling.",
      "I may need more paper.",
      "Do let go of the chair.",
      "Mother always said that I would meet interesting people.",
    ]
    :dull => ["I see.", "Pity.", "Nothing there.", "Quite.", "Thank you."]
  }

  vary(choices, so_far[..so_far.size - 1].count(each => impression(each) == impression(last)))
}

// How he gets from there to the next topic.
fn bridge(so_far: [Exchange], lead: Lead) -> Text {
  :follow_up(source) = lead.purpose else return ""
  back = "Back to {source}, I think."
  if leads.is_out_of_patience(so_far) { return "But I am being led up the garden path. {back}" }
  if so_far.last_items(1).any(last => last.readings().any(reading => reading.thing == source)) {
    vary(["Speaking of {source}.", "Now, {source} puts me in mind of something."], so_far.size)
  } else {
    vary(
      [back, "You did not care for '{source}'.", "I keep thinking about '{source}'."],
      so_far.size,
    )
  }
}

fn wording(so_far: [Exchange], thing: Str) -> Text {
  if Card.from_name(thing) is some(card) { return card.question }
  glossary = Glossary.new(so_far)
  improvised(glossary.sense(thing).kind, so_far.size).replace("_", glossary.phrase(thing))
}

// For a thing that he has no card for. Its name goes in the blank.
fn improvised(kind: Kind, turn: Size) -> Text {
  choices: List<Str> = match kind {
    :person => [
      "How long have you known _?",
      "Would you lend money to _?",
      "Would you describe _ as punctual?",
      "Does anyone else know about you and _?",
      "Who would win in a fair fight, you or _?",
    ]
    :place => [
      "What first drew you to _?",
      "How would you describe the smell of _?",
      "Have you ever left _ in a hurry?",
    ]
    :tool => [
      "Do you hold a licence for _?",
      "Who taught you to handle _?",
      "Could you get _ up a flight of stairs, quietly?",
    ]
    :object => [
      "Do you often dream about _?",
      "When did you last feel that you could trust _?",
      "What does your family think about _?",
      "Could you give up _, if you had to?",
      "Tell me about _, in your own time.",
    ]
    :stray => [
      "You said _. Is that a word that you use a lot?",
      "Say the first thing that comes into your head: _.",
      "What exactly did you mean by _?",
    ]
  }

  vary(choices, turn)
}

// The questions before the line-ups stress one word each.
pub spec fn has_single_topics(so_far: [Exchange]) -> Bool {
  every at, exchange in so_far { at >= 10 or exchange.question.stressed.size == 1 }
}

proof fn a_card_is_left(so_far: [Exchange]) {
  require has_single_topics(so_far) and so_far.size < 10
  claim any card in Card.all { not was_asked(so_far, card.name) }

  if every card in Card.all { was_asked(so_far, card.name) } {
    pigeonhole(Card.all, card => card.name, so_far.map(exchange => exchange.question.stressed[0]))
  }
}
