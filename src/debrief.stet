// Afterward, why the needle moved: each reading as a chain of associations back to the cake.
import printf
import unicode
import ./interview { Interview, Speaker }
import ./mind { secret_level }
import ./screen { gauge, paragraph }
import ./transcript { Reading }

pub const invitation = "To see why it moved, type a question's number, or 'all'. /quit leaves."

const max_excerpt_bytes = 200

// The highest reading of each exchange.
pub fn chart(session: Interview) -> List<Text> {
  var lines: List<Text> = ["", "=== THE CHART ===", ""]
  for at, exchange in session.transcript {
    top = exchange.readings().max_by(reading => reading.level) else panic("a question has a word")
    lines.push(gauge(top, label: "{at + 1}."))
  }

  lines
}

// The number is the player's, so it counts from 1, and may not be a question's.
pub fn explain_question(session: Interview, number: Int) -> List<Text> {
  if 1 <= number <= session.transcript.size {
    explain_exchange(session, number - 1)
  } else {
    ["There was no question {number}."]
  }
}

pub fn explain_all(session: Interview) -> List<Text> {
  count = session.transcript.size
  List.filled_by(count, at => explain_exchange(session, at)).flat_map(lines => lines)
}

fn explain_exchange(session: Interview, at: Size) -> List<Text> {
  exchange = session.transcript[at]
  var lines: List<Text> = ["", "--- Question {at + 1} ---"]
  if exchange.peak() == 0 {
    return lines + ["Nothing in it led to the cake, at the time."]
  }

  for (speaker, readings) in [(Speaker.examiner, exchange.asked), (Speaker.you, exchange.said)] {
    for reading in readings.filter(each => each.level > 0) {
      lines += explain_reading(session, at, speaker, reading)
    }
  }

  lines
}

fn explain_reading(session: Interview, at: Size, speaker: Speaker, reading: Reading) -> List<Text> {
  who = if speaker is :you { "You" } else { "He" }
  heading = "{who} said {excerpt_in_capitals(reading.thing)}, and the needle read {reading.level}."
  var lines: List<Text> = [heading], thing = reading.thing, level = reading.level
  for step in reverse session.explain(at, speaker, reading).steps {
    link = session.mind_when(at, speaker).links[step.link]
    why = match link.origin {
      :memory(text) => text
      :thought(when) => "You thought of them together at question {when + 1}."
      :answer(when) => {
        answer = excerpt(session.transcript[when].answer else "")
        "You tied them together at question {when + 1}: \"{answer}\""
      }
    }

    nearer = level + link.gap
    lines.push(
      "  {excerpt_in_capitals(thing)} {level} -> {excerpt_in_capitals(step.toward)} {nearer}"
    )
    lines += paragraph("      ", why)
    thing = step.toward
    level = nearer
  }

  if reading.level == secret_level { lines.push("  That is the secret itself.") }
  lines
}

fn excerpt_in_capitals(thing: Str) -> Text { unicode.upper(excerpt(thing)) }

// An answer or a word is quoted once for each thing that it links, so a long one is cut short.
fn excerpt(text: Str) -> Text {
  start = printf.replace_control_chars(text.first_bytes(max_excerpt_bytes))
  if text.size > max_excerpt_bytes { "{start}..." } else { start }
}
