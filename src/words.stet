// Picks out the things that a typed answer mentions. It knows nothing about the mind.
import unicode
import ./lexicon { Kind, Sense }

// The thing is a single word, in lower case.
pub data Mention { thing: Text, sense: Sense }

// Returns each thing once, in the order of the answer. `heard` has the things that came up
// earlier, so that "llamas" can be the same thing as "llama".
pub fn mentions_in(answer: Str, heard: Set<Text>) -> List<Mention> {
  claim never panics
  claim terminates

  var found = Map<Text, Sense>()
  tidy = without_title_stops(with_plain_marks(unicode.nfc(answer)))
  for clause in unicode.split_where(tidy, c => c is '.' | '!' | '?' | ',' | ';' | ':') {
    for mention in clause_mentions(clause, heard) {
      thing = number_forms(mention.thing).first_where(form => heard.has(form) or found.has(form))
        else mention.thing
      note_sense(edit found, thing, mention.sense)
    }
  }

  found.map((thing, sense) => Mention { thing, sense })
}

// A thing keeps the first clear kind that it's given, within an answer and from one to the next.
pub fn note_sense(edit senses: Map<Text, Sense>, thing: Str, sense: Sense) {
  edit kept = senses.get_or_insert(thing, sense)
  if kept.kind is :stray { kept = sense }
}

// The thing's singular or plural, if that has been heard and the thing itself hasn't.
pub fn heard_form(thing: Str, heard: Set<Text>) -> Text {
  claim result == thing or is_form_of(result, thing)

  number_forms(thing).first_where(form => heard.has(form)) else thing
}

pub spec fn is_form_of(word: Str, thing: Str) -> Bool {
  any form in number_forms(thing) { form == word }
}

// Keyboards give several marks for an apostrophe, and one mark for three dots. The letter "ŉ" has
// an apostrophe built in.
fn with_plain_marks(text: Str) -> Text {
  plain = unicode.split_where(text, c => c is '’' | '‘' | 'ʼ' | '´' | '`').join("'")
  plain.replace("ŉ", "'n").replace("…", "...")
}

// The stop in "Mr. Higgins" ends no sentence.
fn without_title_stops(text: Str) -> Text {
  var tidy = ""
  parts = text.split('.').list()
  for at, part in parts {
    if at > 0 {
      tidy.push(if ends_in_short_title(parts[at - 1]) { ' ' } else { '.' })
    }

    tidy.add(part)
  }

  tidy
}

// The title has to be a whole word, so "jams" and "ATMs" don't count.
fn ends_in_short_title(text: Str) -> Bool {
  (_, run) = unicode.split_suffix_where(text, c => is_in_word(c))
  word = words_of(run).last() else return false

  // `words_of` drops a closing quote, but the stop in "They call me 'Mr'." does end its sentence.
  run.ends_with(word) and lexicon.takes_stop(word)
}

// The small words before an unknown one hint at what it is: "in the gazebo" is a place.
type Hint { kind: Kind = :object, has_article: Bool = false }

fn Hint.after(self, filler: Str) -> Hint {
  match filler {
    "in" | "at" | "inside" | "behind" | "under" | "near" => Hint { kind: :place }
    "with" | "using" => Hint { kind: :tool }
    "a" | "an" | "the" | "my" | "his" | "her" | "our" | "their" | "your" | "some" => Hint {
      kind: @kind,
      has_article: true,
    }
    else => Hint {}
  }
}

fn Hint.guess(self, is_capitalized: Bool) -> Sense {
  if @has_article { return Sense { kind: @kind } }
  if not is_capitalized { return Sense { kind: :stray } }
  Sense { kind: if @kind is :place { :place } else { :person }, is_proper: true }
}

fn clause_mentions(clause: Str, heard: Set<Text>) -> List<Mention> {
  var mentions = List<Mention>(), hint = Hint {}, is_after_guess = false
  words = words_of(clause)
  for at, typed in words {
    word = without_suffix(without_case(typed))
    title = if at > 0 { lexicon.title_of(words[at - 1]) } else { none }

    // "mr brown" needs no capital, but "the mrs loves it" names no one.
    is_titled = title?.is_sure == true and not names_nothing(word, is_name: false, heard)
    is_name = is_titled or (at > 0 and is_capitalized(typed))

    // An adjective is no thing, unless it's someone's name, as in "Mr Brown".
    is_surname = is_name and title is not none
    if lexicon.is_adjective(word) and not is_surname and not heard.has(word) { continue }
    known = known_thing(word)
    if known is none and names_nothing(word, is_name, heard) {
      // "The abandoned gazebo" is read as "the old gazebo" is.
      is_before_noun = hint.has_article and not is_after_guess
      if is_before_noun and is_verb_or_adverb(word) and not lexicon.is_filler(word) { continue }
      hint = (if is_after_guess { Hint {} } else { hint }).after(word)
      is_after_guess = false
      continue
    }

    // In "my enormous gazebo", only the last word is a noun.
    if is_after_guess and hint.has_article { mentions[mentions.size - 1].sense.kind = :stray }
    mentions.push(known else Mention { thing: word, sense: hint.guess(is_name) })
    is_after_guess = known is none
    if not is_after_guess { hint = Hint {} }
  }

  mentions
}

fn words_of(clause: Str) -> List<Str> {
  parts = unicode.split_where(clause, c => not is_in_word(c)).flat_map(run => unjoined(run))
  parts.map(part => from_first_letter(part).trim_chars("'")).filter(word => not word.is_empty())
}

// "O'Brien" is one word, but "cake'n'custard" is taken apart, since it has a known thing in it.
fn unjoined(run: Str) -> List<Str> {
  if not run.has('\'') { return [run] }
  parts = run.split('\'').filter(part => not is_suffix(part.lower_ascii()))
  if parts.any(part => known_thing(without_case(part)) is not none) { parts } else { [run] }
}

// A mark before the first letter belongs to something else, such as an emoji.
fn from_first_letter(part: Str) -> Str {
  var word = part, rest = part
  while rest.next_char() is some(c) and not unicode.is_letter(c) { word = rest }
  word
}

// Many scripts write their vowels as marks.
fn is_in_word(c: Char) -> Bool {
  if c == 'ℹ' { return false }  // Unicode counts this one emoji as a letter.
  unicode.is_letter(c) or c == '\'' or unicode.category(c).label.starts_with("M")
}

// "Gerald" is, but "GERALD" is only shouting.
fn is_capitalized(typed: Str) -> Bool {
  chars = typed.char_list()
  chars.size > 1 and unicode.is_upper(chars[0]) and not unicode.is_upper(chars[1])
}

// This goes by way of the capitals that he prints, where "ß" is "SS" and "ı" is "I".
fn without_case(typed: Str) -> Text { unicode.name_key(unicode.upper(typed)) }

// Makes "aunt's" into "aunt", and "they'd've" into "they".
fn without_suffix(word: Str) -> Text {
  var rest = word
  while rest.cut_last('\'') is (stem, some(end)) and is_suffix(end) {
    rest = stem.trim_end_chars("'")
  }

  rest
}

fn is_suffix(text: Str) -> Bool { text is "s" | "d" | "m" | "ll" | "re" | "ve" }

fn known_thing(word: Str) -> Mention? {
  if lexicon.is_filler(word) { return none }
  for form in number_forms(word) {
    thing = lexicon.usual_word(form)
    if lexicon.sense_of(thing) is some(sense) { return Mention { thing, sense } }
  }

  none
}

fn names_nothing(word: Str, is_name: Bool, heard: Set<Text>) -> Bool {
  if lexicon.is_filler(word) or (word.size == 1 and word.is_ascii()) { return true }
  if is_name { return false }
  is_doubtful = is_verb_or_adverb(word) or lexicon.is_filler(without_s(word) else word)

  // Once "Ahmed" has been a name, it's still one at the start of a sentence.
  is_doubtful and not number_forms(word).any(form => heard.has(form))
}

fn is_verb_or_adverb(word: Str) -> Bool {
  word.size > 4 and (word.ends_with("ly") or word.ends_with("ed"))
}

// The word itself, and then what its singular or its plural might be.
fn number_forms(word: Str) -> List<Text> {
  var forms: List<Text> = [word]
  if without_s(word) is some(stem) { forms.push(stem) }
  if not word.ends_with("s") { forms.push("{word}s") }
  if word.strip_suffix("ies") is some(stem) { forms.push("{stem}y") }
  if word.strip_suffix("y") is some(stem) { forms.push("{stem}ies") }
  if word.strip_suffix("es") is some(stem) and takes_es(stem) { forms.push(stem) }
  if takes_es(word) { forms.push("{word}es") }
  forms
}

// A double s is no ending, so a princess isn't several princes.
fn without_s(word: Str) -> Str? {
  if word.ends_with("ss") { none } else { word.strip_suffix("s") }
}

fn takes_es(word: Str) -> Bool { ["s", "x", "ch", "sh", "o"].any(end => word.ends_with(end)) }
