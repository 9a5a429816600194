// What the examiner concludes. Like his questions, it comes from the transcript alone.
import ./cards { Card }
import ./doubts { Doubts, is_doubted }
import ./lexicon { Kind }
import ./transcript { Exchange, Glossary, Reading, pin_level }

// What each further jump at a thing adds to his suspicion of it.
const repeat_bonus = 4

// What he adds for an object that isn't on his cards, since he feels that he has discovered it.
// This is a little more than a tight link loses, so a good decoy can outweigh its source.
const discovery_bonus = 10

// A jump, and how suspicious he finds it.
pub data Suspect { jump: Reading, suspicion: Int } where suspicion >= 0

// Each part is the reading that he rests it on, or none if nothing of the right kind jumped.
pub data Theory {
  deed: Reading?,  // what the crime was done to
  motive: Reading?,
  place: Reading?,
  tool: Reading?,
  accomplice: Reading?,
}

pub fn Theory.evidence(self) -> List<Reading> {
  [@deed, @place, @tool, @accomplice, @motive].filter_map(part => part)
}

pub fn form_theory(transcript: [Exchange]) -> Theory uses nothing {
  claim never panics
  claim terminates

  // He only accuses you of things that made the needle jump.
  claim is_founded(result.deed, transcript) and is_founded(result.motive, transcript)
  claim is_founded(result.place, transcript) and is_founded(result.tool, transcript)
  claim is_founded(result.accomplice, transcript)

  // Each part is the most suspicious jump of its kind that counts, and is only missing if none
  // does.
  spec jumps = jumps_in(transcript)
  spec senses = Glossary.new(transcript)
  claim is_best(result.deed, [:object, :stray], none, jumps, senses)
  claim is_best(result.motive, [:object, :stray], result.deed?.thing, jumps, senses)
  claim is_best(result.place, [:place], none, jumps, senses)
  claim is_best(result.tool, [:tool], none, jumps, senses)
  claim is_best(result.accomplice, [:person], none, jumps, senses)

  glossary = Glossary.new(transcript)
  suspects = ranked_suspects(transcript, glossary)
  deed = leader(suspects, jump => is_loot(glossary.sense(jump.thing).kind))
  Theory {
    deed,
    motive: leader(suspects, jump => {
      is_loot(glossary.sense(jump.thing).kind) and jump.thing != deed?.thing
    }),
    place: leader(suspects, jump => glossary.sense(jump.thing).kind is :place),
    tool: leader(suspects, jump => glossary.sense(jump.thing).kind is :tool),
    accomplice: leader(suspects, jump => glossary.sense(jump.thing).kind is :person),
  }
}

fn leader(suspects: [Suspect], is_fit: fn(Reading) -> Bool) -> Reading? {
  suspects.first_where(suspect => is_fit(suspect.jump))?.jump
}

fn is_loot(kind: Kind) -> Bool { kind is :object | :stray }

// The jumps that he goes by. For a doubted thing, that's only its first reading, if that jumped.
fn trusted_jumps(transcript: [Exchange]) -> List<Reading> {
  claim result == jumps_in(transcript)

  doubts = Doubts.new(transcript)
  readings = transcript.flat_map(exchange => exchange.readings())
  var jumps = List<Reading>(), already_read = Set<Text>()
  for at, reading in readings {
    invariant jumps == counted(readings[..at], transcript)
    invariant every thing: Text {
      already_read.has(thing)
        == (is_doubted(transcript, thing) and any other in readings[..at] { other.thing == thing })
    }

    if already_read.has(reading.thing) { continue }
    if doubts.has(reading.thing) { already_read.add(reading.thing) }
    if reading.is_jump() { jumps.push(reading) }
  }

  jumps
}

// Those jumps, with the most suspicious first. Nothing outweighs hitting the pin.
pub fn ranked_suspects(transcript: [Exchange], glossary: Glossary) -> List<Suspect> {
  claim every suspect in result { is_founded(suspect.jump, transcript) }
  claim is_permutation(result.map(suspect => suspect.jump), jumps_in(transcript))
  claim every suspect in result {
    suspect.suspicion == suspicion(suspect.jump, jumps_in(transcript), glossary)
  }

  claim every i in 0..result.size {
    every j in i..result.size {
      not outweighs(result[j].jump, result[i].jump, jumps_in(transcript), glossary)
    }
  }

  jumps = trusted_jumps(transcript)
  var counts = Map<Text, Int>()
  for at, jump in jumps {
    invariant every thing: Text {
      (counts.get(thing) else 0) == jumps[..at].count(other => other.thing == thing)
    }

    counts.increment(jump.thing)
  }

  var suspects = List<Suspect>()
  for jump in jumps {
    is_discovery = glossary.sense(jump.thing).kind is :object and Card.from_name(jump.thing) is none
    bonus = repeat_bonus * (counts[jump.thing] - 1) + if is_discovery { discovery_bonus } else { 0 }
    suspects.push(Suspect { jump, suspicion: jump.level + bonus })
  }

  suspects.sorted_by(suspect => (suspect.jump.level != pin_level, -suspect.suspicion))
}

spec fn is_founded(part: Reading?, transcript: [Exchange]) -> Bool {
  reading = part else return true
  reading.level >= 30
    and any exchange in transcript { exchange.asked.has(reading) or exchange.said.has(reading) }
}

spec fn jumps_in(transcript: [Exchange]) -> [Reading] {
  counted(readings_in(transcript), transcript)
}

spec fn readings_in(transcript: [Exchange]) -> [Reading] {
  transcript.flat_map(exchange => exchange.asked + exchange.said)
}

// Every jump counts, unless he doubts the thing and it had been read before.
spec fn counted(readings: [Reading], transcript: [Exchange]) -> [Reading] {
  claim every jump in result { jump.level >= 30 and readings.has(jump) }

  last = readings.last() else return []
  earlier = readings[..readings.size - 1]
  is_discounted = is_doubted(transcript, last.thing)
    and any other in earlier { other.thing == last.thing }
  counted(earlier, transcript) + if last.level >= 30 and not is_discounted { [last] } else { [] }
}

// The numbers are written out, so that a slip in a constant above breaks the proof.
spec fn suspicion(jump: Reading, jumps: [Reading], glossary: Glossary) -> Int {
  others = jumps.count(other => other.thing == jump.thing) - 1
  is_discovery = glossary.sense(jump.thing).kind is :object and Card.from_name(jump.thing) is none
  jump.level + 4 * others + if is_discovery { 10 } else { 0 }
}

spec fn outweighs(a: Reading, b: Reading, jumps: [Reading], glossary: Glossary) -> Bool {
  if (a.level == 100) != (b.level == 100) { return a.level == 100 }
  suspicion(a, jumps, glossary) > suspicion(b, jumps, glossary)
}

// `taken` is a thing that already has another part in the theory.
spec fn is_best(
  part: Reading?,
  kinds: [Kind],
  taken: Text?,
  jumps: [Reading],
  glossary: Glossary,
) -> Bool {
  chosen = part else return every jump in jumps { not fits(jump, kinds, taken, glossary) }
  fits(chosen, kinds, taken, glossary) and every jump in jumps {
    if fits(jump, kinds, taken, glossary) { not outweighs(jump, chosen, jumps, glossary) }
  }
}

spec fn fits(jump: Reading, kinds: [Kind], taken: Text?, glossary: Glossary) -> Bool {
  kinds.has(glossary.sense(jump.thing).kind) and jump.thing != taken
}

// He overlooks no jump at a thing that he doesn't doubt, whichever of you said the word.
pub proof fn any_undoubted_jump_gives_a_theory(
  transcript: [Exchange],
  exchange: Exchange,
  jump: Reading,
) {
  require transcript.has(exchange) and jump.level >= 30
  require exchange.asked.has(jump) or exchange.said.has(jump)
  require not is_doubted(transcript, jump.thing)
  claim jumps_in(transcript).has(jump)
  claim not form_theory(transcript).evidence().is_empty()

  undoubted_jumps_count(readings_in(transcript), transcript, jump)
}

proof fn undoubted_jumps_count(readings: [Reading], transcript: [Exchange], jump: Reading) {
  require readings.has(jump) and jump.level >= 30 and not is_doubted(transcript, jump.thing)
  claim counted(readings, transcript).has(jump)

  earlier = readings[..readings.size - 1]
  if earlier.has(jump) { undoubted_jumps_count(earlier, transcript, jump) }
}

// Some jump at the thing counts toward his theory, though others may outweigh it.
pub spec fn is_suspect(transcript: [Exchange], thing: Str) -> Bool {
  any jump in jumps_in(transcript) { jump.thing == thing }
}

pub spec fn was_read(transcript: [Exchange], thing: Str) -> Bool {
  any exchange in transcript {
    any reading in exchange.asked + exchange.said { reading.thing == thing }
  }
}

// No doubt clears a thing that has jumped every time that it was read.
pub proof fn steady_jumps_are_suspect(transcript: [Exchange], thing: Str) {
  require was_read(transcript, thing)
  require every exchange in transcript {
    every reading in exchange.asked + exchange.said {
      reading.thing != thing or reading.level >= 30
    }
  }

  claim is_suspect(transcript, thing)

  first_jumps_count(readings_in(transcript), transcript, thing)
}

proof fn first_jumps_count(readings: [Reading], transcript: [Exchange], thing: Str) {
  require any reading in readings { reading.thing == thing }
  require every reading in readings { reading.thing != thing or reading.level >= 30 }
  claim any jump in counted(readings, transcript) { jump.thing == thing }

  earlier = readings[..readings.size - 1]
  if any reading in earlier { reading.thing == thing } {
    first_jumps_count(earlier, transcript, thing)
  }
}

pub proof fn any_suspect_gives_a_theory(transcript: [Exchange], thing: Str) {
  require is_suspect(transcript, thing)
  claim not form_theory(transcript).evidence().is_empty()
}
