import ./spellings { Twin, chars_of }

fn things(answer: Str) -> Text {
  mentions_in(answer, Set()).map(mention => mention.thing).join(" ")
}

fn kinds(answer: Str) -> Text {
  mentions_in(answer, Set()).map(each => "{each.thing}:{each.sense.kind.name}").join(" ")
}

fn capitalized(word: Str) -> Text {
  first = word.first_chars(1)
  unicode.upper(first) + word[first.size..]
}

test "small talk mentions nothing" {
  expect things(each("", " ", "No.", "Yes, I really don't think so!", "I’ve no idea", "42 ''"))
    == ""
}

test "a date, a time or a count is no thing" {
  expect things(each("Only on the 4th.", "At 3pm.", "Six or seven.", "At eleven o'clock.")) == ""
  expect things("twenty wombats on the 2nd floor, and 3cakes") == "wombats floor cake"
}

test "a number in digits is no thing, whatever ending it takes" (number: u16) {
  for ending in "st nd rd th ths s 's am pm ish % .5 ,000 :30".words() {
    expect things("the {number}{ending}") == "" and things("{number}{ending.upper_ascii()}") == ""
  }
}

test "a number in words is no thing" {
  units = "one two three four five six seven eight nine"
  teens = "ten eleven twelve thirteen fourteen fifteen sixteen seventeen eighteen nineteen"
  tens = "twenty thirty forty fifty sixty seventy eighty ninety"
  for number in "zero {units} {teens} {tens} dozen hundred thousand million billion".words() {
    plural = if number == "six" { "sixes" } else { "{number}s".replace("tys", "ties") }
    expect things("{number}, the {number}, {plural}, forty-{number}, {number} o'clock") == ""
  }

  for number in "four six seven eight ten eleven {teens} {tens} hundred thousand".words() {
    ordinal = "{number}th".replace("tyth", "tieth").replace("tth", "th").replace("lveth", "lfth")
    expect things("the {ordinal}") == ""
  }

  expect things("the first, the second, the third, the fifth, the ninth") == ""
}

test "case, punctuation and possessives don't hide a thing" {
  expect things("My aunt's llama absolutely loves MARMALADE.") == "aunt llama marmalade"
  expect things(each("CAKE!!", "'cake'", "the cake’s", "cakes", "(cake)", "cake, cake")) == "cake"
  expect things("cake-free") == "cake free"
}

test "a singular and its plural are one thing" {
  expect things("a crumb, ponies, sandwiches, a bus") == "crumbs pony sandwich bus"
  expect things("one gazebo, two gazebos") == "gazebo"
  expect mentions_in("wombats", Set.of(["wombat"]))[0].thing == "wombat"
  expect mentions_in("wombat", Set.of(["wombats"]))[0].thing == "wombats"
  expect things("a plan, two planes") == "plan planes"
}

test "a word from the list is read as its partner, however it's written and wherever it stands" {
  twin = each(Twin.all)
  for frame in ["_", "_s", "_'s", "_s’", "l'_'n'jam", "with Mr _", "in my wobble _ wombat"] {
    expected = mentions_in(frame.replace("_", twin.usual), Set())
    expect expected.any(mention => mention.thing == twin.usual)
    other = twin.other
    for word in [other, capitalized(other), unicode.upper(other), unicode.nfd(other)] {
      expect mentions_in(frame.replace("_", word), Set()) == expected
    }
  }

  expect things("{twin.other} {twin.usual}, {twin.usual}s {twin.other}s") == twin.usual
}

test "words that aren't on the list stay apart" {
  answer = "hoist custodian wardrobe torte cáke gáteau château chateau chateaux cellarer rooftree"
  expect things(answer) == answer
}

test "a last s doesn't make a word into an unrelated one" {
  expect things("two princes, a princess") == "princes princess"
  expect things("sweets, the news, my shorts, a hiss") == "sweets news shorts hiss"
  expect things("the others, he owns it, it lasts") == ""
}

test "whether two words are one thing doesn't depend on which came first" {
  stem = each("zub", "zuss", "zux", "zuch", "zo", "prince", "needle")
  endings = ["", "s", "ss", "e", "es", "ess", "ses", "y", "ys", "ie", "ies"]
  for a in endings {
    for b in endings {
      expect mentions_in("{stem}{a} {stem}{b}", Set()).size
        == mentions_in("{stem}{b} {stem}{a}", Set()).size
    }
  }
}

test "the words before an unknown thing say what it is" {
  expect kinds("I was in the gazebo with Hortense, using a theremin")
    == "gazebo:place hortense:person theremin:tool"
  expect kinds("my enormous old wombat") == "enormous:stray wombat:object"
  expect kinds("my enormous wombat juggles, in Ipswich").ends_with("ipswich:place")
  expect kinds("wobble, the wobble") == "wobble:object"
  expect kinds("I SAID WOBBLE") == "wobble:stray"
}

type Stem = Text where it.size >= 2 and it.bytes.all(byte => byte is 'a'..='z')
type Describer = old | really | lovely | abandoned | adverb(Stem) | participle(Stem)

// A made-up word starts with a z, so that it's on no list.
fn Describer.word(self) -> Text {
  match self {
    :old => "old"
    :really => "really"
    :lovely => "lovely"
    :abandoned => "abandoned"
    :adverb(stem) => "z{stem}ly"
    :participle(stem) => "z{stem}ed"
  }
}

test "ignored words between an article and its thing change nothing" (between: List<Describer>) {
  described = between.map(describer => describer.word()).join(" ")
  for (lead_in, kind) in [("I sat in", "place"), ("with", "tool"), ("I like", "object")] {
    for article in "a an the my his her our their your some".words() {
      answer = "{lead_in} {article} {described}"
      expect kinds("{answer} gazebo") == "gazebo:{kind}"
      expect kinds(unicode.upper("{answer} gazebo")) == "gazebo:{kind}"
      expect kinds("{answer} enormous gazebo") == "enormous:stray gazebo:{kind}"
      expect kinds("{answer} llama munching") == "llama:person munching:stray"
    }
  }
}

test "anywhere else, a word in -ly or -ed ends a phrase as small talk does" {
  word = each("quietly", "abandoned", "quite")
  expect kinds("in the gazebo {word} munching") == "gazebo:place munching:stray"
  expect kinds("in the shed {word} munching") == "shed:place munching:stray"
  expect kinds("in {word} Ipswich") == "ipswich:person"
  expect kinds("in {word} the gazebo") == "gazebo:object"
}

test "small talk and names after an article aren't passed over, whatever they end in" {
  expect kinds("in the {each("actually", "only", "used")} gazebo") == "gazebo:stray"
  expect things("in the Ethelred gazebo") == "ethelred gazebo"
  expect mentions_in("the ahmed gazebo", Set.of(["ahmed"]))[0].thing == "ahmed"
}

test "a title is no one" {
  expect kinds(each("I was with Mr Higgins.", "I was with Mr. Higgins.")) == "higgins:person"
}

test "a title only says that a name follows, wherever it stands" {
  title =
    each("Mr", "Mr.", "Mrs", "Mrs.", "Ms", "Ms.", "Dr", "Dr.", "Miss", "Mister", "Madam", "Sir")
  lead_in = each("", "No, ", "Yes. ", "I saw ", "I was with ", "We met at ", "Ask the ")
  for name in ["Higgins", "Ahmed", "Gerald"] {
    expect kinds("{lead_in}{title} {name}") == "{name.lower_ascii()}:person"
  }

  expect things("{lead_in}{title}") == "" and things("{lead_in}{title}".upper_ascii()) == ""
}

test "a title makes a name of an adjective, and it stays one" {
  expect kinds("my brown wombat, Mr Brown and Mrs. White")
    == "wombat:object brown:person white:person"
  expect mentions_in("Brown did it.", Set.of(["brown"])).map(mention => mention.thing) == ["brown"]
  expect things("I miss brown bread") == "bread"
}

const any_mr = "mr mR Mr MR ms mS Ms MS mrs mrS mRs mRS Mrs MrS MRs MRS"

test "after Mr, Mrs or Ms, a name is a person however either is typed" (stem: Stem) {
  for name in ["z{stem}n", "brown", "higgins", "o'brien", "émile", "ted", "kelly"] {
    for title in any_mr.words() {
      for frame in ["_ #", "_. #", "_.#", "no, i met at _. #'s", "I said '_. #'", "_ and _. #"] {
        for typed in [name, unicode.upper(name), capitalized(name)] {
          expect kinds(frame.replace("_", title).replace("#", typed)) == "{name}:person"
        }
      }
    }
  }
}

test "after Mr, Mrs or Ms, a word that would be ignored still needs its capital" {
  title = each(any_mr.words().list())
  for stop in ["", "."] {
    for word in ["loves", "ahmed", "honestly"] {
      expect things("the {title}{stop} {word} it, THE {title}{stop} {unicode.upper(word)} IT") == ""
      expect kinds("{title}{stop} {capitalized(word)}") == "{word}:person"
    }

    expect things("{title}{stop} will, {title}{stop} Will, {title}{stop} X") == ""
    expect mentions_in("{title}{stop} ahmed", Set.of(["ahmed"])) == mentions_in("Mr Ahmed", Set())
  }
}

test "a title reaches only the next word, and leaves a known thing as it is" {
  expect kinds("mr brown munching, mrs cake") == "brown:person munching:stray cake:object"
  expect kinds(each("the mrs's wombat", "mrs, wombat", "mrs.. wombat", "mrs . wombat"))
    == "wombat:stray"
}

test "after any other title, a name needs its capital, and only Dr takes a stop" {
  title = each("dr", "madam", "miss", "mister", "sir")
  for typed in [title, unicode.upper(title), capitalized(title)] {
    expect things("{typed} brown, {typed} BROWN") == ""
    expect kinds("{typed} Brown, {typed} higgins") == "brown:person higgins:stray"
    expect things("{typed}. Brown") == if typed == "Dr" { "brown" } else { "" }
  }
}

test "a stop ends a sentence after any word that only ends like a title" (stem: Stem) {
  for title in "{any_mr} Dr".words() {
    for start in [stem, stem.upper_ascii(), "é", "o'"] {
      expect kinds("{start}{title}. Certainly not.") == kinds("{start}{title}")
    }
  }
}

test "a stop ends a sentence unless it comes straight after the title" {
  for title in "{any_mr} Dr".words() {
    expect things("They call me '{title}'. Certainly not.") == ""
    expect things("They call me '{title}. Certainly not.'") == "certainly"
  }
}

test "a noun that ends like a verb or an adverb is still a thing" {
  expect things("Emily quietly hoarded seaweed, and so did Ethelred") == "emily seaweed ethelred"
  expect things("a fly, a sled") == "fly sled"
}

test "a name that has come up is a thing wherever it stands, and in any case" {
  answer = each("Ahmed did it.", "ask ahmed", "ASK AHMED", "Ahmed's", "ahmeds")
  expect mentions_in(answer, Set.of(["ahmed"])).map(mention => mention.thing) == ["ahmed"]
}

test "contractions come off, however many there are" {
  expect things("I'd've hidden the cake's's") == "hidden cake"
}

test "an apostrophe hides no thing, and makes none" {
  expect things(each("the cakeʼs", "I said'cake'")) == "cake"
  expect things("cake'n'custard, duck à l'orange") == "cake custard duck à orange"
  expect things(each("I don´t", "I didn`t", "I don‘t", "I mustn't", "It ain't so", "I shant")) == ""
  expect things("ask O'Brien about rock'n'roll") == "o'brien rock'n'roll"
}

const apostrophes: List<Text> = ["'", "’", "‘", "ʼ", "´", "`"]

test "a contraction is small talk, with any apostrophe" {
  verbs = "ai are ca could dare did do does had has have is might must need ought sha should was "
    + "were wo would"
  for mark in apostrophes {
    for verb in verbs.words() {
      expect things("{verb}n{mark}t, {verb}n{mark}t{mark}ve, {verb}nt") == ""
    }

    for who in "I you he she it we they that who".words() {
      for ending in "s d m ll re ve".words() { expect things("{who}{mark}{ending}") == "" }
    }
  }
}

test "no punctuation hides a thing, on either side of it" {
  for mark in apostrophes + chars_of("P").map(c => "{c}") {
    for answer in ["zz{mark}cake", "cake{mark}zz", "cake{mark}s", "zz{mark}Cakes{mark}zz"] {
      expect mentions_in(answer, Set()).any(mention => mention.thing == "cake")
    }
  }
}

test "whatever was found once is found again" (answer: Text) {
  heard = Set.of(mentions_in(answer, Set()).map(mention => mention.thing))
  for thing in heard {
    expect mentions_in(thing, heard).map(mention => mention.thing) == [thing]
  }
}

test "other languages keep their words whole" {
  expect things("Café, cafe\u{301}; किताब 猫") == "café किताब 猫"
}

test "case is ignored in other languages too" {
  expect mentions_in(each("Straße STRASSE", "ΟΔΟΣ ΟΔΟΣ's", "ılık ILIK"), Set()).size == 1

  // The small İ is an i and a dot, and that dot belongs after the mark below it.
  expect things("İ\u{32C}") == things(things("İ\u{32C}"))
}

test "a thing is the same in the capitals that he prints, whatever its letters" {
  for letter in chars_of("Cased_Letter") {
    for word in ["zz{letter}", "zz{letter}zz", "zz{letter}\u{32C}", "zz{letter}'s"] {
      expect things(unicode.upper(things(word))) == things(word)
      expect things(unicode.lower(word)) == things(word)
    }
  }
}

test "an emoji is no thing, and hides none" {
  expect things(each("I ❤️ it", "1️⃣", "\u{301}", "'\u{FE0F}'")) == ""
  expect things(each("I ❤️cake", "❤️'cake'", "cake❤️")) == "cake"
  expect things("ℹ️") == "" and things("ℹ️cake") == "cake"
}

test "every emoji is ignored" {
  for emoji in chars_of("Emoji") {
    expect things("{emoji} {emoji}\u{FE0F} {emoji}\u{FE0F}cake{emoji}") == "cake"
  }
}

test "any text gives distinct things that are safe to print" (answer: Text) {
  found = mentions_in(answer, Set()).map(mention => mention.thing)
  expect Set.of(found).size == found.size
  expect found.all(thing => thing != "" and not thing.char_list().any(c => c.is_unsafe_to_print()))
}

test "the limits that README.md gives for reading English" {
  expect kinds("I play the theremin. With a theremin!") == "theremin:object"
  expect kinds("I saw Hortense") == "hortense:person"
  expect kinds(each("Hortense saw me", "Yes, Hortense")) == "hortense:stray"
  expect things(each("with a saw", "Will did it")) == ""
}

// More of README.md's limits, each followed by its way round.
test kinds {
  "My watch."                         => ""
  "My wristwatch."                    => "wristwatch:object"
  "In the gazebo munching"            => "gazebo:stray munching:place"
  "in the gazebo, munching"           => "gazebo:place munching:stray"
  "with my pal Hortense"              => "pal:stray hortense:tool"
  "with Hortense, my pal"             => "hortense:person pal:object"
  "in Hortense's gazebo"              => "hortense:place gazebo:stray"
  "At 5 Hortense came"                => "hortense:place"
  "At 5 I saw Hortense in the gazebo" => "hortense:person gazebo:place"
  "Well - Absolutely not"             => "absolutely:person"
  "Well - absolutely not"             => ""
  "Well. Absolutely not"              => ""
  "I saw Frances"                     => "france:place"
  "I saw Fran"                        => "fran:person"
  "a yellow turnip"                   => "yellow:stray turnip:object"
  "a red turnip"                      => "turnip:object"
  "Ahmed"                             => ""
  "of Ahmed"                          => "ahmed:person"
  "a dragonfly"                       => ""
  "a Dragonfly"                       => "dragonfly:object"
  "mr ahmed"                          => ""
  "mr Ahmed"                          => "ahmed:person"
  "dr brown, DR BROWN"                => ""
  "Dr Brown"                          => "brown:person"
}
