import ./memories { Afternoon }
import ./samples { after, on_the_roof }

test "an answer spreads nervousness from the question to what it mentions" {
  session = after(["Yes.", "My aunt gives it to her llama."])
  expect session.transcript[1].asked == [Reading { thing: "marmalade", level: 58 }]
  expect session.mind_now().level("aunt") == 50 and session.mind_now().level("llama") == 50
}

test "things that an answer mentions together are linked to each other" {
  expect after(["A llama ate the icing."]).mind_now().level("llama") == 80
}

test "a later link warms an old topic, but not its old reading" {
  session = after(["My llama likes it.", "So does the llama.", "Depends on the weather."])
  expect session.transcript[0].readings().all(reading => reading.level == 0)
  expect session.transcript[1].said == [Reading { thing: "llama", level: 0 }]
  expect session.transcript[2].said == [Reading { thing: "weather", level: 42 }]
  expect session.explain(0, :examiner, session.transcript[0].asked[0])
    == Trace { level: 0, steps: [] }
  expect session.explain(2, :you, session.transcript[2].said[0]).steps.map(step => step.toward)
    == ["cake", "marmalade", "llama"]
}

test "rambling spreads less to each thing" {
  animals = "llama cat dog cow pig owl fox bee duck goat horse otter".words().list()
  for (count, level) in [(4, 50), (5, 46), (12, 18)] {
    expect after(["", animals[..count].join(" ")]).mind_now().level("llama") == level
  }
}

test "an answer to a line-up links to the word that read highest, and to no other" {
  truth = Afternoon { ..on_the_roof, hideout: :lift }
  session = after(List.filled(10, "No.") + ["A llama."], truth.guilty_mind())
  expect ["llama", "basement", "cupboard", "lift", "roof"].map(
    each => session.mind_now().level(each)
  ) == [58, 0, 0, 66, 0]
}

test "the interview has thirteen questions, whatever is said" (answer: Text) {
  var session = after([])
  while session.question() is not none { session.answer(answer) }
  expect session.transcript.size == 13
}

test "a plural is the same thing as a word from an earlier answer" {
  expect after(["", "A wombat.", "Wombats!"]).transcript[2].said
    == [Reading { thing: "wombat", level: 50 }]
}

test "leaving is no answer, but the needle has been read at that question" {
  var session = after([""])
  session.answer(none)
  expect session.transcript[0].answer == "" and session.transcript[1].answer is none
  expect session.transcript[1].readings() == [Reading { thing: "marmalade", level: 58 }]
}

test "a thought makes an answer's link at once, and your answer is read with it in place" {
  var session = after(["Yes."])
  expect session.think("a turnip") == :about("turnip")
  expect session.transcript.size == 1 and session.mind_now().level("turnip") == 50

  session.answer("A turnip, a sock.")
  expect session.transcript[1].said
    == [Reading { thing: "turnip", level: 50 }, Reading { thing: "sock", level: 0 }]
}

test "a thought can warm his word, but not the reading that it had when he asked" {
  var session = after([])
  _ = session.think("the cake")
  expect session.transcript_if_left()[0].asked == [Reading { thing: "weather", level: 0 }]

  session.answer("The weather.")
  expect session.transcript[0].readings().map(reading => reading.level) == [0, 92]
}

test "a thought is of just one thing, and a refusal doesn't use it up" {
  var session = after(["Yes."])
  expect session.think(each("", "about it", "a turnip in the shed")) == :not_one_thing
  expect session.think("the cellar, or BASEMENTS") == :about("basement")
}

test "there's one thought, even if it tied nothing or spread nothing" {
  var session = after([])
  expect session.think(each("a turnip", "the weather", "cake")) is :about(_)
  for _ in 0..each(0, 1, 12) { session.answer("No.") }
  expect session.think(each("", "a sock", "a sock, a hat")) == :had_already
}

test "a thought knows the words of earlier answers" {
  var session = after(["A wombat met Ahmed."])
  (line, thing) = each(("Wombats", "wombat"), ("Ahmed", "ahmed"))
  expect session.think(line) == :about(thing)
}

test "a thought teaches him no name, and no kind" {
  var session = after(["Yes."])
  expect session.think(each("of Ahmed", "in the gazebo")) is :about(_)
  session.answer("Ahmed, with a gazebo.")
  expect session.transcript[1].mentions == after(["Ahmed, with a gazebo."]).transcript[0].mentions
}

test "a thought's singular or plural is the same thing, and he has it as you first say it" {
  (thought, said) = each(("wombats", "wombat"), ("wombat", "wombats"), ("dodoes", "dodo"))
  var session = after(["Yes."])
  expect session.think(thought) == :about(thought)
  if each(false, true) { session.answer("No.") }
  for answer in [said, thought] {
    session.answer(answer)
    expect session.transcript.last()?.said == [Reading { thing: said, level: 50 }]
  }

  expect session.mind_now().links.all(link => not link.things.has(thought))
}
