// All that the examiner can see: the questions, the answers and the needle's readings.
import ./lexicon { Sense }
import ./words { Mention }

// The least reading that counts as a jump.
pub const jump_level = 30

// The top of the dial, where the needle hits its pin.
pub const pin_level = 100

pub data Reading { thing: Text, level: Int } where 0 <= level <= pin_level

pub fn Reading.is_jump(self) -> Bool { @level >= jump_level }

// Why the examiner asked.
pub type Purpose =
  | routine          // It was next on his list.
  | follow_up(Text)  // The needle jumped at this related thing.
  | volunteered      // You brought it up while the needle was jumping.
  | line_up          // He wants a detail for his report.

// The needle is read at each of the words that the examiner stresses.
pub data Question { purpose: Purpose, text: Text, stressed: List<Text> } where stressed.size > 0

pub data Exchange {
  question: Question,
  asked: List<Reading>,  // for each stressed word
  answer: Text,
  mentions: List<Mention>,  // the things in the answer
  said: List<Reading>,      // for each of those things
}

pub fn Exchange.readings(self) -> List<Reading> { @asked + @said }

// The highest reading in the exchange.
pub fn Exchange.peak(self) -> Int { @readings().map(reading => reading.level).max() else 0 }

// Everything that either side has mentioned.
pub fn things_heard(transcript: [Exchange]) -> Set<Text> {
  Set.of(transcript.flat_map(exchange => exchange.readings()).map(reading => reading.thing))
}

pub fn was_asked(transcript: [Exchange], thing: Str) -> Bool {
  transcript.any(exchange => exchange.question.stressed.any(word => word == thing))
}

// What sort of thing this is, going by how it was spoken of.
pub fn sense_of(transcript: [Exchange], thing: Str) -> Sense {
  mentions = transcript.flat_map(exchange => exchange.mentions.filter(each => each.thing == thing))
  clearest = mentions.first_where(mention => mention.sense.kind is not :stray)
  lexicon.sense_of(thing) else clearest?.sense else Sense { kind: :stray }
}
