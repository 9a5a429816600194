import ./memories { Afternoon }

fn after(answers: [Str]) -> Interview {
  var session = Interview.new(Afternoon.from_seed(1).guilty_mind())
  for answer in answers { session.answer(answer) }
  session
}

fn response(session: Interview, request: Str) -> Text? { respond(session, request)?.join("\n") }

test "a jump is explained link by link, back to the cake" {
  expected = """

    --- Question 3 ---
    He said LLAMA, and the needle read 50.
      LLAMA 50 -> MARMALADE 58
          You tied them together at question 2: "My llama does."
      MARMALADE 58 -> CAKE 100
          It had three layers, with marmalade between them.
    You said CAKE, and the needle read 100.
      That is the secret itself.
    """

  // The last answer gives the llama a shorter chain, which mustn't be used here.
  expect response(after(["No.", "My llama does.", "It hates cake."]), "3") == expected
}

test "a request is a question's number, or all" {
  session = after(["No.", "No."])
  expect response(session, each("0", "3", "-1"))?.starts_with("There was no question") == true
  expect response(session, each("", "thanks", "/quit")) is none
  expect response(session, "ALL")?.count("--- Question") == 2
}

test "a long answer or word is cut short after 200 bytes" {
  (size, ending) = each((200, ""), (201, "..."))
  lines = respond(after(["No.", "z".repeat(size), "No."]), "3") else []
  expect lines.has("  {"Z".repeat(200)}{ending} 50 -> MARMALADE 58")
  expect lines.has("      \"{"z".repeat(200)}{ending}\"")
}

// A few words, so that answers often link the same things in new ways.
type Word = cake | marmalade | weather | toast | llama | shed | tuba | roof | wobble

test "every reading is explained, and later answers never change the explanation" (
  truth: Afternoon,
  answers: [List<Word>; 13],
) {
  var session = Interview.new(truth.guilty_mind()), at_the_time = List<List<Text>>()
  for at, answer in answers {
    session.answer(answer.map(word => word.name).join(" "))
    at_the_time.push(explain_exchange(session, at))
  }

  for at, lines in at_the_time {
    expect explain_exchange(session, at) == lines
    arrivals =
      lines.count(line => line.ends_with("-> CAKE 100") or line.ends_with("secret itself."))
    expect arrivals == session.transcript[at].readings().count(reading => reading.level > 0)
  }
}
