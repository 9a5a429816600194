// The examiner's write-up of his theory.
import unicode
import ./doubts { Doubts }
import ./theory { Theory }
import ./transcript { Exchange, Glossary, Reading, list_in_capitals }

// Returns the report's paragraphs.
pub fn write_up(so_far: [Exchange], found: Theory) -> List<Text> uses nothing {
  // Its caller knows what really happened, and mustn't improve his theory.
  proved require found == theory.form_theory(so_far)

  // Any jump gets a finding, even if his doubts have left him no suspect to put in it.
  claim result[0].starts_with("It is my finding") == any exchange in so_far {
    any reading in exchange.asked + exchange.said { reading.level >= 30 }
  }

  if not so_far.any(exchange => exchange.readings().any(reading => reading.is_jump())) {
    return ["The needle never jumped. Either the subject is innocent or it was not plugged in."]
  }

  glossary = Glossary.new(so_far)
  levels = found.evidence().map(reading => "{unicode.upper(reading.thing)} {reading.level}")
  var paragraphs: List<Text> = [finding(found, glossary)]
  if not levels.is_empty() {
    paragraphs.push("The needle does not lie: {levels.join(", ")}.")
  }

  if quotation(so_far, found) is some(answer) {
    paragraphs.push("Nor can I forget the subject's own words: \"{answer}\"")
  }

  paragraphs.push(recommendation(found, glossary))
  if postscript(so_far, found) is some(text) { paragraphs.push(text) }
  paragraphs
}

fn finding(found: Theory, glossary: Glossary) -> Text {
  var text = "It is my finding that the subject "
  text.add(found.deed.map(deed => crime(deed.thing, glossary)) else "did something")
  if found.place is some(place) { text.add(", somewhere about {glossary.phrase(place.thing)}") }
  if found.tool is some(tool) { text.add(", by means of {glossary.phrase(tool.thing)}") }
  text.add(match found.accomplice {
    some(lookout) => ", while {glossary.phrase(lookout.thing)} kept watch."
    none => ", acting alone."
  })

  if found.motive is some(motive) {
    text.add(" The motive, as so often, was {glossary.phrase(motive.thing)}.")
  }

  text
}

fn crime(thing: Str, glossary: Glossary) -> Text {
  if glossary.sense(thing).kind is :stray {
    return "committed an act known in criminal circles as {glossary.phrase(thing)}"
  }

  crime_against(thing).replace("_", glossary.phrase(thing))
}

// The thing's name goes in the blank.
fn crime_against(thing: Str) -> Str {
  match thing {
    "cake" | "gateau" | "sponge" => "ate _, in its entirety"
    "marmalade" | "jam" => "has been watering down _ and selling it on"
    "toast" => "buttered _ on both sides, at the firm's expense"
    "orange" => "has been claiming _ as a dependant"
    "jar" => "loosened _ and let someone else take the credit"
    "crumbs" => "laid a trail with _ to lure the auditors off the premises"
    "ribbon" => "cut _ and opened a branch office without permission"
    "sugar" | "icing" => "has been smuggling _ out, a sleeve at a time"
    "prize" | "trophy" => "rigged the raffle to obtain _"
    else => {
      crimes: List<Str> = [
        "held _ to ransom",
        "replaced _ with a convincing replica",
        "sold _ to our competitors",
        "has been secretly married to _ since March",
        "put _ on the payroll",
      ]

      crimes[thing.size % crimes.size]
    }
  }
}

// The answer that mentions the most of his theory, if any does.
fn quotation(so_far: [Exchange], found: Theory) -> Text? {
  evidence = found.evidence()
  best = try so_far.max_by(exchange => mentioned_count(exchange, evidence))
  if mentioned_count(best, evidence) == 0 { none } else { best.answer }
}

fn mentioned_count(exchange: Exchange, evidence: [Reading]) -> Int {
  evidence.count(reading => exchange.said.any(said => said.thing == reading.thing))
}

fn recommendation(found: Theory, glossary: Glossary) -> Text {
  var steps = List<Text>()
  if found.place is some(place) { steps.push("{glossary.phrase(place.thing)} be sealed") }
  if found.tool is some(tool) { steps.push("{glossary.phrase(tool.thing)} be confiscated") }
  if found.accomplice is some(lookout) {
    steps.push("{glossary.phrase(lookout.thing)} be offered immunity")
  }

  if steps.is_empty() { return "I recommend a second, longer interview." }
  "I recommend that {steps.join(", that ")}, and that my mileage be paid."
}

// Names the doubted things that have no part in his theory, if there are any.
fn postscript(so_far: [Exchange], found: Theory) -> Text? {
  accused = found.evidence().map(reading => reading.thing)
  dismissed = Doubts.new(so_far).things().filter(thing => not accused.has(thing))
  if dismissed.is_empty() {
    none
  } else {
    "P.S. I was not taken in by {list_in_capitals(dismissed)}."
  }
}
