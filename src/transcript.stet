// All that the examiner can see: the questions, the answers and the needle's readings.
import unicode
import ./lexicon { Sense }
import ./words { Mention }

// The least reading that counts as a jump.
pub const jump_level = 30

// The top of the dial, where the needle hits its pin. It equals `mind.secret_level`, but the
// examiner knows only his machine, and package.stet keeps his modules out of the mind.
pub const pin_level = 100

pub data Reading { thing: Text, level: Int } where 0 <= level <= pin_level

pub fn Reading.is_jump(self) -> Bool {
  claim result == (@level >= 30)

  @level >= jump_level
}

// Why the examiner asked.
pub type Purpose =
  | routine          // It was next on his list.
  | follow_up(Text)  // The needle jumped at this related thing.
  | volunteered      // You brought it up while the needle was jumping.
  | line_up          // He wants a detail for his report.

// The needle is read at each of the words that the examiner stresses.
pub data Question { purpose: Purpose, text: Text, stressed: List<Text> } where stressed.size > 0

pub data Exchange {
  question: Question,
  asked: List<Reading>,     // for each stressed word
  answer: Text?,            // none if you left instead
  mentions: List<Mention>,  // the things in the answer
  said: List<Reading>,      // for each of those things
}

pub fn Exchange.readings(self) -> List<Reading> { @asked + @said }

// The highest reading in the exchange.
pub fn Exchange.peak(self) -> Int { @readings().map(reading => reading.level).max() else 0 }

// Everything that either side has mentioned.
pub fn things_heard(transcript: [Exchange]) -> Set<Text> {
  Set.of(transcript.flat_map(exchange => exchange.readings()).map(reading => reading.thing))
}

pub fn was_asked(transcript: [Exchange], thing: Str) -> Bool {
  transcript.any(exchange => exchange.question.stressed.any(word => word == thing))
}

// What sort of thing each word is, going by how it was first clearly spoken of.
pub type Glossary { guesses: Map<Text, Sense> }

pub fn Glossary.new(transcript: [Exchange]) -> Glossary {
  var guesses = Map<Text, Sense>()
  for exchange in transcript {
    for mention in exchange.mentions {
      words.note_sense(edit guesses, mention.thing, mention.sense)
    }
  }

  Glossary { guesses }
}

pub fn Glossary.sense(self, thing: Str) -> Sense {
  lexicon.sense_of(thing) else @guesses.get(thing) else Sense { kind: :stray }
}

// A thing as the examiner would put it in a sentence, as in "the LLAMA" or "GERALD".
pub fn Glossary.phrase(self, thing: Str) -> Text {
  sense = @sense(thing)
  word = unicode.upper(thing)
  if sense.kind is :stray { "'{word}'" } else if sense.is_proper { word } else { "the {word}" }
}

// Things as he lists them, as in "LLAMA, GERALD".
pub fn list_in_capitals(things: [Text]) -> Text {
  things.map(thing => unicode.upper(thing)).join(", ")
}
