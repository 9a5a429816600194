// What the player reads during the interview. Each function returns whole lines.
import unicode
import unicode/wrapping
import ./doubts
import ./examiner
import ./interview { Interview, Thinking }
import ./memories { Afternoon }
import ./mind { Mind }
import ./notebook
import ./transcript { Exchange, Question, Reading, jump_level, pin_level }

const page_width = 78
const dial_width = 20
const leap_level = 80

// Wraps the text after its label, and lines up the later rows with the first.
pub fn paragraph(label: Str, text: Str) -> List<Text> {
  width = F64(page_width - label.size)
  var rows = wrapping.at_spaces(text, width, word => F64(unicode.display_width(word)))
  for at, edit row in rows {
    row.insert(0, if at == 0 { label } else { " ".repeat(label.size) })
  }

  rows
}

fn says(text: Str) -> List<Text> { paragraph("PELL: ", text) }

// What goes on in your head, or out of his sight.
fn aside(text: Str) -> List<Text> { paragraph("      ", "({text})") }

pub fn opening(afternoon: Afternoon) -> List<Text> {
  story = "On Friday you ate the office's prize cake. All of it. You ate it {afternoon.account()}."
  visitor = "Today Head Office has sent Mr Pell, with a lie detector and a list of harmless "
    + "questions. To keep him impartial, nobody has told him what is missing."
  ["THE NEEDLE JUMPS AT MARMALADE", ""]
    + paragraph("", story)
    + [""]
    + paragraph("", visitor)
    + [""]
    + help()
}

pub fn help() -> List<Text> {
  advice = "The needle jumps at any word that lies near the cake in your mind, and he follows the "
    + "jumps. But whatever you mention in an answer gets linked to the rest of it, and to his "
    + "question. So when the needle jumps, bring up a turnip. He drops a false trail as it cools, "
    + "so warm it with a word that has jumped already. Keep him off the cake, and give him a "
    + "better story: a place, an implement and an accomplice."
  warning =
    "/notes shows what he suspects. He doubts a thing that you drag in three times, or that "
      + "you can't back up with another when he asks about it."
  paragraph("", advice)
    + ["", "Type your answers. /mind shows your nerves, /help shows this, and /quit flees."]
    + paragraph("", warning)
    + ["/think and one thing ties it to his word, unheard. You can do that once."]
}

pub fn gauge(reading: Reading, label: Str = "") -> Text {
  dial = ("=".repeat(reading.level * dial_width / pin_level) + "/").pad_end(dial_width + 1, '.')
  word = unicode.pad_end(unicode.upper(reading.thing), 11)
  "{label.pad_start(5)} {word} [{dial}] {"{reading.level}".pad_start(3)}  {movement(reading.level)}"
}

fn movement(level: Int) -> Str {
  if level == pin_level { return "HITS THE PIN" }
  if level >= leap_level { return "LEAPS" }
  if level >= jump_level { return "JUMPS" }
  if level > 0 { "twitches" } else { "lies still" }
}

// The question, and what it does to the needle and to you.
pub fn asking(session: Interview, question: Question) -> List<Text> {
  heading = "--- Question {session.transcript.size + 1} of {examiner.question_count} ---"
  readings = session.read_needle(:examiner, question.stressed)
  var lines = ["", heading] + says(question.text) + readings.map(reading => gauge(reading))
  if readings.max_by(reading => reading.level) is some(top) and top.level > 0 {
    lines += aside(first_association(session.mind_now(), top.thing))
  }

  lines
}

// What the word brings to mind, which is the first link on its way to the secret.
fn first_association(guilty: Mind, thing: Str) -> Text {
  step = guilty.trace(thing).steps.last() else return "Oh no."
  tied = "tied {unicode.upper(thing)} to {unicode.upper(step.toward)}"
  match guilty.links[step.link].origin {
    :memory(text) => text
    :answer(at) => "Your answer to question {at + 1} {tied}."
    :thought(at) => "Your thought at question {at + 1} {tied}."
  }
}

// What came of trying to think of something, at the question that's waiting.
pub fn thinking(session: Interview, question: Question, outcome: Thinking) -> List<Text> {
  match outcome {
    :had_already => aside("You haven't another thought in your head.")
    :not_one_thing => aside("Think of just one thing.")
    :about(thing) => {
      before = session.mind_when(session.transcript.size, :examiner)
      aside("You think hard about {unicode.upper(thing)}.")
        + (spreading(before, session.mind_now(), question.stressed + [thing]) else [])
    }
  }
}

// Which of these things a new link has warmed, or none if it warmed none of them.
fn spreading(before: Mind, after: Mind, things: [Text]) -> List<Text>? {
  warmed = Set.of(things.filter(thing => after.level(thing) > before.level(thing))).keys()
  if warmed.is_empty() { return none }
  aside("Your nerves spread to {with_levels(after, warmed)}.")
}

// What the latest answer did: the words that the needle caught, where your nerves went, and what he
// has begun to doubt.
pub fn answered(session: Interview) -> List<Text> {
  require session.transcript.size > 0

  at = session.transcript.size - 1
  exchange = session.transcript[at]
  var lines = exchange.said.filter(reading => reading.level > 0).map(reading => gauge(reading))
  things = exchange.readings().map(reading => reading.thing)
  if spreading(session.mind_when(at, :you), session.mind_now(), things) is some(spread) {
    lines += spread
  } else if exchange.said.is_empty() and exchange.peak() >= jump_level {
    lines += aside("You named nothing, so your nerves have nowhere to go.")
  }

  if doubts.objection(session.transcript) is some(objection) { lines += says(objection) }
  lines
}

pub fn nerves(guilty: Mind) -> List<Text> {
  things = Set.of(guilty.links.flat_map(link => link.things)).keys()
  jumpy = things.filter(thing => guilty.level(thing) >= jump_level)
  sorted = jumpy.sorted_by(thing => -guilty.level(thing))
  aside("Try not to think about {with_levels(guilty, sorted)}.")
}

fn with_levels(guilty: Mind, things: [Text]) -> Text {
  things.map(thing => "{unicode.upper(thing)} {guilty.level(thing)}").join(", ")
}

pub fn notes(so_far: [Exchange]) -> List<Text> {
  var lines = aside("You read his notebook, upside down.")
  for (heading, entries) in notebook.page(so_far).rows() {
    lines += paragraph("      {heading.pad_end(12)}", if entries == "" { "-" } else { entries })
  }

  lines
}
