import ./interview { Interview }
import ./memories { Afternoon, Blunder }
import ./mind { Link, Mind }
import ./players { Answers, sat_through }
import ./samples { after, on_the_roof }

fn afternoon(blunder: Blunder) -> Afternoon { Afternoon { ..on_the_roof, blunder } }

// The topics of the questions up to the one after the last answer.
fn topics(guilty: Mind, answers: [Str]) -> Text {
  after(answers + [""], guilty).transcript
    .flat_map(exchange => exchange.question.stressed)
    .join(" ")
}

fn after_marmalade(answers: [Str]) -> Text {
  guilty = afternoon(:sprayed_crumbs).guilty_mind()
  topics(guilty, ["Yes."] + answers).trim_prefix("weather marmalade ")
}

test "he follows the jumps to the cake if you give him nothing" {
  silence = List.filled(6, "No.")
  expect topics(afternoon(:sprayed_crumbs).guilty_mind(), silence)
    == "weather marmalade toast butter crumbs mouse cake"
  expect topics(afternoon(:kept_ribbon).guilty_mind(), silence)
    == "weather marmalade toast orange ribbon pony cake"
  expect topics(afternoon(:hid_swan).guilty_mind(), silence)
    == "weather marmalade toast orange jar sugar cake"
}

test "he has no nose for cake, and follows another secret just as well" {
  var guilty = Mind.new("pony")
  for (far, near) in [("ribbon", "pony"), ("orange", "ribbon"), ("marmalade", "orange")] {
    guilty.associate(Link { things: [far, near], gap: 20, origin: :memory("") })
  }

  expect topics(guilty, List.filled(5, "No.")) == "weather marmalade toast orange ribbon pony"
}

test "with no jumps he goes down his list, whatever you mention" {
  expect topics(Mind.new("arson"), ["My llama.", "My aunt.", "Spain."])
    == "weather marmalade holiday stapler"
}

test "a decoy costs him a question, and he goes back when the trail cools" {
  expect after_marmalade(["My aunt gives it to her llama.", "It plays the tuba."]) == "llama toast"
}

test "a decoy that's kept warm holds him for two questions, but no more" {
  expect after_marmalade(["My llama.", "It keeps marmalade in a tuba.", "Marmalade. A canoe."])
    == "llama tuba toast"
}

test "he pounces on the cake, even when he's wary" {
  expect after_marmalade(["My llama.", "Marmalade in a tuba.", "I ate no cake, only a turnip."])
    == "llama tuba cake"
}

test "each card stresses its own word, which an answer can mention" {
  for card in Card.all {
    expect card.question.contains(card.name.upper_ascii())
    expect lexicon.sense_of(card.name) is not none and not lexicon.is_filler(card.name)
    expect not lexicon.is_adjective(card.name)
  }
}

test "he ends with three line-ups, and adds what you mentioned at the highest readings" {
  // These peak at 0, at 58 for marmalade, and at 66 for the roof.
  answers: List<Str> = ["The zoo.", "In the gazebo.", "The shed, the roof, Gerald and a tuba."]

  // His sixth question is about the tuba, which has to be backed up.
  later: List<Str> = ["No.", "No.", "For toast."] + List.filled(6, "No.")
  asked = topics(afternoon(:hid_swan).guilty_mind(), answers + later)
  expect asked.ends_with(
    "basement cupboard lift roof shed gazebo "
      + "protractor ruler shoehorn trowel tuba "
      + "courier intern janitor pigeon gerald"
  )
}

test "a line-up takes at most two of yours, and of equals the most recent" {
  answers: List<Str> = ["The pub.", "The shed.", "The pub, the zoo, the farm.", "The zoo."]
  asked = topics(Mind.new("arson"), answers + List.filled(6, "No."))
  expect asked.ends_with("basement cupboard lift roof zoo farm")
}

test "a line-up passes over a doubted thing for the next that fits, but keeps its usual suspects" {
  answers: List<Str> = ["The pub.", "The farm."] + List.filled(3, "The zoo, the roof.")
  asked = topics(Mind.new("arson"), answers + List.filled(5, "No."))
  expect asked.ends_with("basement cupboard lift roof farm pub")
}

test "a line-up goes by what a thing was when you first spoke of it clearly" {
  answers: List<Str> = ["With a kazoo.", "With a tuba.", "I play the theremin.", "With a theremin."]
  asked = topics(Mind.new("arson"), answers + List.filled(7, "No."))
  expect asked.ends_with("protractor ruler shoehorn trowel tuba kazoo")
}

table Manner | words: Str {
  as_stray   | ""
  as_object  | "the"
  as_place   | "in the"
  as_tool    | "with the"
  as_person  | "ask"
}

type Topic = gazebo | wombat | theremin | cake

test "whatever he reads out in a line-up can fill that part of his theory" (
  truth: Afternoon,
  answers: [(Manner, Topic); 13],
) {
  var session = Interview.new(truth.guilty_mind())
  for (manner, topic) in answers {
    session.answer("{manner.words} {topic.name[..1].upper_ascii()}{topic.name[1..]}")
  }

  glossary = Glossary.new(session.transcript)
  kinds: List<Kind> = [:place, :tool, :person]
  for at, exchange in session.transcript.last_items(3) {
    expect exchange.question.stressed.all(thing => glossary.sense(thing).kind == kinds[at])
  }
}

test "the needle is read at just the words that he says in capitals" (
  truth: Afternoon,
  answers: Answers,
) {
  for exchange in sat_through(truth, answers).transcript {
    spoken = exchange.question.text.words().map(word => word.trim_chars(ascii_set(".,:?'")))
    capitals = spoken.filter(word => word.size > 1 and word == word.upper_ascii())
    expect capitals.map(word => word.lower_ascii()) == exchange.asked.map(reading => reading.thing)
    expect Set.of(capitals).size == capitals.size
  }
}

test "the line-ups find the true details" (truth: Afternoon) {
  session = after(List.filled(question_count, ""), truth.guilty_mind())
  readings = session.transcript.last_items(3).flat_map(exchange => exchange.asked)
  expect readings.filter(reading => reading.is_jump()).map(reading => reading.thing)
    == [truth.hideout.name, truth.cutlery.name, truth.witness.name]
}
