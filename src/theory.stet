// What the examiner concludes. Like his questions, it comes from the transcript alone.
import ./cards { Card }
import ./lexicon { Kind }
import ./transcript { Exchange, Glossary, Reading, pin_level }

// What each further jump at a thing adds to his suspicion of it.
const repeat_bonus = 4

// What he adds for an object that isn't on his cards, since he feels that he has discovered it.
// This is a little more than a tight link loses, so a good decoy can outweigh its source.
const discovery_bonus = 10

// Each part is the reading that he rests it on, or none if nothing of the right kind jumped.
pub data Theory {
  deed: Reading?,  // what the crime was done to
  motive: Reading?,
  place: Reading?,
  tool: Reading?,
  accomplice: Reading?,
}

pub fn Theory.evidence(self) -> List<Reading> {
  [@deed, @place, @tool, @accomplice, @motive].filter_map(part => part)
}

pub fn form_theory(transcript: [Exchange]) -> Theory uses nothing {
  // He only accuses you of things that made the needle jump.
  claim is_founded(result.deed, transcript) and is_founded(result.motive, transcript)
  claim is_founded(result.place, transcript) and is_founded(result.tool, transcript)
  claim is_founded(result.accomplice, transcript)

  glossary = Glossary.new(transcript)
  suspects = ranked_jumps(transcript, glossary)
  deed = suspects.first_where(jump => is_loot(glossary.sense(jump.thing).kind))
  Theory {
    deed,
    motive: suspects.first_where(jump => {
      is_loot(glossary.sense(jump.thing).kind) and jump.thing != deed?.thing
    }),
    place: suspects.first_where(jump => glossary.sense(jump.thing).kind is :place),
    tool: suspects.first_where(jump => glossary.sense(jump.thing).kind is :tool),
    accomplice: suspects.first_where(jump => glossary.sense(jump.thing).kind is :person),
  }
}

fn is_loot(kind: Kind) -> Bool { kind is :object | :stray }

// Every jump, with the most suspicious first. Nothing outweighs hitting the pin.
fn ranked_jumps(transcript: [Exchange], glossary: Glossary) -> List<Reading> {
  claim every jump in result { is_founded(jump, transcript) }

  jumps = transcript.flat_map(exchange => exchange.readings()).filter(each => each.is_jump())
  var counts = Map<Text, Int>()
  for jump in jumps { counts.increment(jump.thing) }
  jumps.sorted_by(jump => {
    is_discovery = glossary.sense(jump.thing).kind is :object and Card.from_name(jump.thing) is none
    bonus = repeat_bonus * (counts[jump.thing] - 1) + if is_discovery { discovery_bonus } else { 0 }
    (jump.level != pin_level, -(jump.level + bonus))
  })
}

spec fn is_founded(part: Reading?, transcript: [Exchange]) -> Bool {
  reading = part else return true
  reading.level >= 30
    and any exchange in transcript { exchange.asked.has(reading) or exchange.said.has(reading) }
}
