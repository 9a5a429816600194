import ./memories { Afternoon }
import ./players { Answers, Thought, sat_through, think_if_due }
import ./samples { after }

fn explanation(session: Interview, number: Int) -> Text {
  explain_question(session, number).join("\n")
}

test "a jump is explained link by link, back to the cake" {
  expected = """

    --- Question 3 ---
    He said LLAMA, and the needle read 50.
      LLAMA 50 -> MARMALADE 58
          You tied them together at question 2: "My llama does."
      MARMALADE 58 -> CAKE 100
          It had three layers, with marmalade between them.
    You said CAKE, and the needle read 100.
      That is the secret itself.
    """

  // The last answer gives the llama a shorter chain, which mustn't be used here.
  expect explanation(after(["No.", "My llama does.", "It hates cake."]), 3) == expected
}

test "only the questions that were asked are explained" {
  session = after(["No.", "No."])
  expect explanation(session, each(0, 3, -1)).starts_with("There was no question")
  expect explain_all(session).join("\n").count("--- Question") == 2
}

test "a long answer or word is cut short after 200 bytes" {
  (size, ending) = each((200, ""), (201, "..."))
  lines = explain_question(after(["No.", "z".repeat(size), "No."]), 3)
  expect lines.has("  {"Z".repeat(200)}{ending} 50 -> MARMALADE 58")
  expect lines.has("      \"{"z".repeat(200)}{ending}\"")
}

// A few words, so that answers often link the same things in new ways.
type Word = cake | marmalade | weather | toast | llama | shed | tuba | roof | wobble

test "every reading is explained, and later answers and thoughts never change the explanation" (
  truth: Afternoon,
  answers: [List<Word>; 13],
  thought: Thought?,
) {
  var session = Interview.new(truth.guilty_mind()), at_the_time = List<List<Text>>()
  for at, answer in answers {
    think_if_due(edit session, thought)
    session.answer(answer.map(word => word.name).join(" "))
    at_the_time.push(explain_exchange(session, at))
  }

  for at, lines in at_the_time {
    expect explain_exchange(session, at) == lines
    arrivals =
      lines.count(line => line.ends_with("-> CAKE 100") or line.ends_with("secret itself."))
    expect arrivals == session.transcript[at].readings().count(reading => reading.level > 0)
  }
}

// Whether a reason that's printed at this question really ties the two things. It goes by Friday's
// memories and the earlier exchanges, and not by the record of the mind.
fn really_ties(
  truth: Afternoon,
  earlier: [transcript.Exchange],
  why: Str,
  things: [Text],
  gap: Int,
) -> Bool {
  (_, quoted) = why.cut_text("You tied them together at question ")
  (number, some(answer)) = (quoted else "").cut(':')
    else return truth.guilty_mind().links.any(link => {
      link.origin == :memory(why) and link.gap == gap and things.all(each => link.things.has(each))
    })

  exchange = earlier.get((number.to_int() else 0) - 1) else return false
  typed = exchange.answer else return false
  answer == " \"{typed}\""
    and 8 <= gap <= 40
    and things.all(thing => exchange.readings().any(reading => reading.thing == thing))
}

// The same for a thought, which has to have come before the word was spoken.
fn thought_ties(
  so_far: [transcript.Exchange],
  speaker: Speaker,
  thought: Thought,
  why: Str,
  things: [Text],
  gap: Int,
) -> Bool {
  exchange = so_far.get(thought.at) else return false
  topic = exchange.asked.max_by(reading => reading.level) else return false
  why == "You thought of them together at question {thought.at + 1}."
    and (speaker is :you or thought.at < so_far.size - 1)
    and gap == 8
    and things.has(thought.word.name)
    and things.has(topic.thing)
}

test "each printed chain runs from its word to the cake, by reasons that you had at the time" (
  truth: Afternoon,
  answers: Answers,
  thought: Thought?,
) {
  session = sat_through(truth, answers, thought)
  for at, exchange in session.transcript {
    spoken = exchange.asked.map(reading => (Speaker.examiner, reading))
      + exchange.said.map(reading => (Speaker.you, reading))
    for (speaker, reading) in spoken.filter(pair => pair.1.level > 0) {
      var thing = reading.thing, level = reading.level
      text = explain_reading(session, at, speaker, reading).join("\n").replace("\n      ", " ")
      for step in text.lines().filter(line => line.contains(" -> ")) {
        parts = step.words().list()
        expect parts[..3].join(" ") == "{thing.upper_ascii()} {level} ->"
        (nearer, nearer_level) = (parts[3].lower_ascii(), parts[4].to_int() else 0)
        why = parts[5..].join(" ")
        things: List<Text> = [thing, nearer]
        gap = nearer_level - level
        expect really_ties(truth, session.transcript[..at], why, things, gap)
          or (thought is some(had)
            and thought_ties(session.transcript[..at + 1], speaker, had, why, things, gap))
        thing = nearer
        level = nearer_level
      }

      expect thing == "cake" and level == 100
    }
  }
}

test "the chart has each exchange's highest reading, and 'all' explains every exchange" {
  session = after(["No.", "Jam.", "Icing."])
  expect chart(session)[3..] == [
    "   1. WEATHER     [/....................]   0  lies still",
    "   2. MARMALADE   [===========/.........]  58  JUMPS",
    "   3. ICING       [=================/...]  88  LEAPS",
  ]
  expect explain_all(session) == [1, 2, 3].flat_map(number => explain_question(session, number))
}

test "a thought explains your word, but not his, which came before it" {
  var session = after(["No."])
  _ = session.think("icing")
  session.answer("Marmalade.")
  expected = """

    --- Question 2 ---
    He said MARMALADE, and the needle read 58.
      MARMALADE 58 -> CAKE 100
          It had three layers, with marmalade between them.
    You said MARMALADE, and the needle read 80.
      MARMALADE 80 -> ICING 88
          You thought of them together at question 2.
      ICING 88 -> CAKE 100
          You were only going to straighten the icing.
    """
  expect explanation(session, 2) == expected
}
