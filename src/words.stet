// Picks out the things that a typed answer mentions. It knows nothing about the mind.
import unicode
import ./lexicon { Kind, Sense }

// The thing is a single word, in lower case.
pub data Mention { thing: Text, sense: Sense }

// Returns each thing once, in the order of the answer. `heard` has the things that came up
// earlier, so that "llamas" can be the same thing as "llama".
pub fn mentions_in(answer: Str, heard: Set<Text>) -> List<Mention> {
  claim never panics
  claim terminates

  var found = Map<Text, Sense>()
  tidy = without_title_stops(with_plain_marks(unicode.nfc(answer)))
  for clause in unicode.split_where(tidy, c => c is '.' | '!' | '?' | ',' | ';' | ':') {
    for mention in clause_mentions(clause, heard) {
      thing = number_forms(mention.thing).first_where(form => heard.has(form) or found.has(form))
        else mention.thing
      note_sense(edit found, thing, mention.sense)
    }
  }

  found.map((thing, sense) => Mention { thing, sense })
}

// A thing keeps the first clear kind that it's given, within an answer and from one to the next.
pub fn note_sense(edit senses: Map<Text, Sense>, thing: Str, sense: Sense) {
  edit kept = senses.get_or_insert(thing, sense)
  if kept.kind is :stray { kept = sense }
}

// The thing's singular or plural, if that has been heard and the thing itself hasn't.
pub fn heard_form(thing: Str, heard: Set<Text>) -> Text {
  claim result == thing or is_form_of(result, thing)

  number_forms(thing).first_where(form => heard.has(form)) else thing
}

pub spec fn is_form_of(word: Str, thing: Str) -> Bool {
  any form in number_forms(thing) { form == word }
}

// Keyboards give several marks for an apostrophe, and one mark for three dots. The letter "ŉ" has
// an apostrophe built in.
fn with_plain_marks(text: Str) -> Text {
  plain = unicode.split_where(text, c => c is '’' | '‘' | 'ʼ' | '´' | '`').join("'")
  plain.replace("ŉ", "'n").replace("…", "...")
}

// The stop in "Mr. Higgins" ends no sentence.
fn without_title_stops(text: Str) -> Text {
  var tidy = ""
  parts = text.split('.').list()
  for at, part in parts {
    if at > 0 {
      tidy.push(if ends_in_short_title(parts[at - 1]) { ' ' } else { '.' })
    }

    tidy.add(part)
  }

  tidy
}

// The title has to be a whole word, so "jams" and "ATMs" don't count.
fn ends_in_short_title(text: Str) -> Bool {
  (_, run) = unicode.split_suffix_where(text, c => is_in_word(c))
  word = words_of(run).last() else return false

  // `words_of` drops a closing quote, but the stop in "They call me 'Mr'." does end its sentence.
  run.ends_with(word) and lexicon.takes_stop(word)
}

fn clause_mentions(clause: Str, heard: Set<Text>) -> List<Mention> {
  var mentions = List<Mention>(), phrase = Phrase {}
  words = words_of(clause)
  for at, typed in words {
    word = read_word(typed, words.get(at - 1), heard)
    if phrase.passes_over(word) { continue }
    if phrase.ends_before(word) { phrase.finish(edit mentions) }
    phrase.add(word)
  }

  phrase.finish(edit mentions)
  mentions
}

// The text is in lower case, and for a known thing it's the word that the lexicon has.
data Word { text: Text, role: Role }

type Role =
  | known(Sense)    // a thing in the lexicon
  | name            // any other thing, typed as a name is
  | unknown         // any other thing
  | adjective       // a common one, such as "old"
  | verb_or_adverb  // a word in -ly or -ed that names nothing
  | small_talk      // all else that names nothing

fn Word.is_thing(self) -> Bool { @role is :known(_) | :name | :unknown }

// `before` is the clause's previous word as it was typed, or none if this is its first.
fn read_word(typed: Str, before: Str?, heard: Set<Text>) -> Word {
  text = without_suffix(without_case(typed))
  title = if before is some(word) { lexicon.title_of(word) } else { none }

  // "mr brown" needs no capital, but "the mrs loves it" names no one.
  is_name = (before is not none and is_capitalized(typed))
    or (title?.is_sure == true and not seems_no_noun(text, heard))

  // An adjective is no thing, unless it's someone's name, as in "Mr Brown".
  is_surname = is_name and title is not none
  if lexicon.is_adjective(text) and not is_surname and not heard.has(text) {
    return Word { text, role: :adjective }
  }

  if known_thing(text) is some(known) {
    return Word { text: known.thing, role: :known(known.sense) }
  }

  if is_small_talk(text) { return Word { text, role: :small_talk } }
  if is_name { return Word { text, role: :name } }
  if not seems_no_noun(text, heard) { return Word { text, role: :unknown } }
  Word { text, role: if is_verb_or_adverb(text) { :verb_or_adverb } else { :small_talk } }
}

// These name nothing, even with a capital.
fn is_small_talk(word: Str) -> Bool {
  lexicon.is_filler(word) or (word.size == 1 and word.is_ascii())
}

// Words such as "quietly" and "loves" name nothing, unless they're typed as names.
fn seems_no_noun(word: Str, heard: Set<Text>) -> Bool {
  is_doubtful = is_verb_or_adverb(word) or lexicon.is_filler(without_s(word) else word)

  // Once "Ahmed" has been a name, it's still one at the start of a sentence.
  is_doubtful and not number_forms(word).any(form => heard.has(form))
}

fn is_verb_or_adverb(word: Str) -> Bool {
  word.size > 4 and (word.ends_with("ly") or word.ends_with("ed"))
}

// Some small words and the things that follow them, as in "in my enormous gazebo".
type Phrase { hint: Hint = Hint {}, things: List<Word> = [] }

// "In the abandoned gazebo" and "in the old gazebo" are both read as "in the gazebo".
fn Phrase.passes_over(self, word: Word) -> Bool {
  is_before_noun = @hint.has_article and @things.is_empty()
  word.role is :adjective or (word.role is :verb_or_adverb and is_before_noun)
}

// A phrase ends with a known thing, or when its run of things stops.
fn Phrase.ends_before(self, word: Word) -> Bool {
  last = @things.last() else return false
  last.role is :known(_) or not word.is_thing()
}

fn Phrase.add(edit self, take word: Word) {
  if word.is_thing() { @things.push(word) } else { @hint = @hint.after(word.text) }
}

fn Phrase.sense_at(self, at: Size) -> Sense {
  role = @things[at].role
  if role is :known(sense) { return sense }

  // In "my enormous gazebo", only the last word is a noun.
  if @hint.has_article and at < @things.size - 1 { return Sense { kind: :stray } }
  @hint.guess(is_name: role is :name)
}

// Moves its things to the mentions, and starts the next phrase.
fn Phrase.finish(edit self, edit mentions: List<Mention>) {
  for at in 0..@things.size {
    mentions.push(Mention { sense: @sense_at(at), thing: replace(edit @things[at].text, "") })
  }

  @hint = Hint {}
  @things.clear()
}

// The small words before an unknown one hint at what it is: "in the gazebo" is a place.
type Hint { kind: Kind = :object, has_article: Bool = false }

fn Hint.after(self, filler: Str) -> Hint {
  match filler {
    "in" | "at" | "inside" | "behind" | "under" | "near" => Hint { kind: :place }
    "with" | "using" => Hint { kind: :tool }
    "a" | "an" | "the" | "my" | "his" | "her" | "our" | "their" | "your" | "some" => Hint {
      kind: @kind,
      has_article: true,
    }
    else => Hint {}
  }
}

fn Hint.guess(self, is_name: Bool) -> Sense {
  if @has_article { return Sense { kind: @kind } }
  if not is_name { return Sense { kind: :stray } }
  Sense { kind: if @kind is :place { :place } else { :person }, is_proper: true }
}

fn words_of(clause: Str) -> List<Str> {
  parts = unicode.split_where(clause, c => not is_in_word(c)).flat_map(run => unjoined(run))
  parts.map(part => from_first_letter(part).trim_chars("'")).filter(word => not word.is_empty())
}

// "O'Brien" is one word, but "cake'n'custard" is taken apart, since it has a known thing in it.
fn unjoined(run: Str) -> List<Str> {
  if not run.has('\'') { return [run] }
  parts = run.split('\'').filter(part => not is_suffix(part.lower_ascii()))
  if parts.any(part => known_thing(without_case(part)) is not none) { parts } else { [run] }
}

// A mark before the first letter belongs to something else, such as an emoji.
fn from_first_letter(part: Str) -> Str {
  var word = part, rest = part
  while rest.next_char() is some(c) and not unicode.is_letter(c) { word = rest }
  word
}

// Many scripts write their vowels as marks.
fn is_in_word(c: Char) -> Bool {
  if c == 'ℹ' { return false }  // Unicode counts this one emoji as a letter.
  unicode.is_letter(c) or c == '\'' or unicode.category(c).label.starts_with("M")
}

// "Gerald" is, but "GERALD" is only shouting.
fn is_capitalized(typed: Str) -> Bool {
  chars = typed.char_list()
  chars.size > 1 and unicode.is_upper(chars[0]) and not unicode.is_upper(chars[1])
}

// This goes by way of the capitals that he prints, where "ß" is "SS" and "ı" is "I".
fn without_case(typed: Str) -> Text { unicode.name_key(unicode.upper(typed)) }

// Makes "aunt's" into "aunt", and "they'd've" into "they".
fn without_suffix(word: Str) -> Text {
  var rest = word
  while rest.cut_last('\'') is (stem, some(end)) and is_suffix(end) {
    rest = stem.trim_end_chars("'")
  }

  rest
}

fn is_suffix(text: Str) -> Bool { text is "s" | "d" | "m" | "ll" | "re" | "ve" }

fn known_thing(word: Str) -> Mention? {
  if lexicon.is_filler(word) { return none }
  for form in number_forms(word) {
    thing = lexicon.usual_word(form)
    if lexicon.sense_of(thing) is some(sense) { return Mention { thing, sense } }
  }

  none
}

// The word itself, and then what its singular or its plural might be.
fn number_forms(word: Str) -> List<Text> {
  var forms: List<Text> = [word]
  if without_s(word) is some(stem) { forms.push(stem) }
  if not word.ends_with("s") { forms.push("{word}s") }
  if word.strip_suffix("ies") is some(stem) { forms.push("{stem}y") }
  if word.strip_suffix("y") is some(stem) { forms.push("{stem}ies") }
  if word.strip_suffix("es") is some(stem) and takes_es(stem) { forms.push(stem) }
  if takes_es(word) { forms.push("{word}es") }
  forms
}

// A double s is no ending, so a princess isn't several princes.
fn without_s(word: Str) -> Str? {
  if word.ends_with("ss") { none } else { word.strip_suffix("s") }
}

fn takes_es(word: Str) -> Bool { ["s", "x", "ch", "sh", "o"].any(end => word.ends_with(end)) }
