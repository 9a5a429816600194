// Whole games with your one thought.
import server/scenarios
import ./main { beliefs_in, offer, pages_in, played, with_game }
import ./players { Answers, Turn, Word, typed }

with scenarios

type EarlyTurn = Int where 0 <= it < 12

// Takes out a line that you typed, and the indented lines that it printed.
fn without_reply(output: Str, reply: Str) -> Text {
  (before, some(rest)) = output.cut_text("YOU:  {reply}\n") else panic("the reply is echoed")
  lines = rest.lines()
  before
    + lines[lines.find_where(line => not line.starts_with("      ")) else 0..].join("\n")
    + "\n"
}

// Where a reply spread your nerves, and all that /mind shows after it.
fn nerves_after(earlier: [Text], reply: Str, seed: Int) -> (Text, Text) {
  output = played(earlier + [reply, "/mind"], seed)
  (_, some(rest)) = output.cut_text("YOU:  {reply}\n") else panic("the reply is echoed")
  spread = rest.cut_text("(Your nerves spread to").1 else ""
  nerves = rest.cut_text("(Try not to think").1 else panic("/mind is shown")
  (spread.cut(')').0, nerves.cut(')').0)
}

test "/think takes one thing, once, in any case of letters" {
  with_game(() => {
    refused: List<Text> = ["/think", "/think about it", "/think a turnip in the shed", "/thinking"]
    output = played(["Yes."] + refused + ["/THINK Turnips", "/think the shed", "No.", "/think"], 5)
    first = """
      YOU:  /think
            (Think of just one thing.)
      YOU:  /think about it
            (Think of just one thing.)
      YOU:  /think a turnip in the shed
            (Think of just one thing.)
      YOU:  /thinking
      The needle jumps at any word
      """
    second = """
      YOU:  /THINK Turnips
            (You think hard about TURNIP.)
            (Your nerves spread to TURNIP 50.)
      YOU:  /think the shed
            (You haven't another thought in your head.)
      YOU:  No.
            (You named nothing, so your nerves have nowhere to go.)

      --- Question 3 of 13 ---
      PELL: Well, well. Speaking of marmalade. How do you like your TOAST?
            TOAST       [====/................]  22  twitches
            (Toast is where marmalade is supposed to go.)
      YOU:  /think
            (You haven't another thought in your head.)
      """
    expect output.contains(first) and output.contains(second)
  })
}

test "what follows /think is read as an answer is, capitals and all" {
  with_game(() => {
    expect played([each("/think of Ahmed", " /Think\tMr Ahmed's ")]).contains("hard about AHMED.")
    expect played(["/think of ahmed"]).contains("(Think of just one thing.)")
  })
}

test "thinking of his own word spreads nothing, and uses up the thought" {
  with_game(() => {
    expected = """
            (You think hard about MARMALADE.)
      YOU:  /think a turnip
            (You haven't another thought in your head.)
      """
    expect played(["Yes.", "/think marmalade", "/think a turnip"]).contains(expected)
  })
}

test "after the chart, /think just brings the offer again" {
  with_game(() => {
    before: List<Text> = each(["/quit"], ["/think a sock", "/quit"], List.filled(13, "No."))
    expect played(before + ["/think a turnip"]).contains("YOU:  /think a turnip\n\n{offer}\n")
  })
}

test "a thought does to your nerves just what the same answer would" (
  seed: Int,
  answers: Answers,
  at: EarlyTurn,
  word: Word,
) {
  with_game(() => {
    earlier = answers[..at].map(answer => typed(answer))
    line = "A {word.name}."
    if word is :the | :near {
      expect played(earlier + ["/think {line}"], seed).contains("(Think of just one thing.)")
    } else {
      expect nerves_after(earlier, "/think {line}", seed) == nerves_after(earlier, line, seed)
    }
  })
}

test "what a thought has spread isn't put down to the answer as well" {
  with_game(() => {
    expected = """
      YOU:  /think the cake
            (You think hard about CAKE.)
            (Your nerves spread to WEATHER 92.)
      YOU:  A turnip.
            (Your nerves spread to TURNIP 84.)
      """
    output = played(["/think the cake", "A turnip."])
    expect output.contains(expected)
    expect output.contains("   1. WEATHER     [/....................]   0  lies still")
  })
}

test "in a line-up, a thought links to the word that read highest" {
  with_game(() => {
    end: List<Text> = ["/think the shed", "Only the shed.", "No.", "No.", "11"]
    expected = """
      You said SHED, and the needle read 58.
        SHED 58 -> BASEMENT 66
            You thought of them together at question 11.
      """
    expect played(List.filled(10, "No.") + end, seed: 6).contains(expected)
  })
}

test "a thought that spreads nothing can be warmed later" {
  with_game(() => {
    replies: List<Text> = [
      "/think a turnip",
      "Yes.",
      "Only in this weather.",
      "A turnip.",
      "/quit",
      "3",
    ]
    output = played(replies, seed: 2)
    expected = """
      You said TURNIP, and the needle read 42.
        TURNIP 42 -> WEATHER 50
            You thought of them together at question 1.
        WEATHER 50 -> MARMALADE 58
            You tied them together at question 2: "Only in this weather."
      """
    expect output.contains("      (You think hard about TURNIP.)\nYOU:  Yes.\n")
    expect output.contains(expected)
  })
}

test "a thought's plural is the same thing as the singular that you later say" {
  with_game(() => {
    rest: List<Text> = ["A wombat.", "/mind", "Wombats in a hat.", "/quit", "all"]
    plural = played(["Yes.", "/think wombats"] + rest).cut_text("YOU:  A wombat.").1
    singular = played(["Yes.", "/think a wombat"] + rest).cut_text("YOU:  A wombat.").1
    expect plural == singular
    expect plural is some(output) and output.contains("question 2 tied WOMBAT to MARMALADE.")
  })
}

test "a thought of something that's never spoken changes nothing else in the game" (
  seed: Int,
  answers: Answers,
  at: Turn,
) {
  with_game(() => {
    plain = answers.map(answer => typed(answer)) + ["/notes", "all"]
    thought = "/think in a zeppelin"
    output = played(plain[..at] + [thought] + plain[at..], seed)
    expect output.contains("(You think hard about ZEPPELIN.)")
    expect without_reply(output, thought) == played(plain, seed)
  })
}

test "a thought gives him no lead, and stays out of his report" {
  with_game(() => {
    output = played(["Yes.", "/think the llama", "No.", "/notes", "/quit", "/notes"], seed: 3)
    thought = """
      YOU:  /think the llama
            (You think hard about LLAMA.)
            (Your nerves spread to LLAMA 50.)

      """
    expect output.contains(thought)
    expect output.replace(thought, "") == played(["Yes.", "No.", "/notes", "/quit", "/notes"], 3)
  })
}

test "a thought drags nothing in" {
  with_game(() => {
    start: List<Text> = ["Yes.", "/think the shed", "In the shed.", "A sock.", "The shed, a hat."]
    output = played(start + ["/notes", "The shed, a lemon.", "/notes", "/quit"], seed: 4)
    expected = """
            Crime:      MARMALADE 58, HAT 52
            Place:      SHED 58
            Implement:  -
            Accomplice: -
            Twice:      SHED
            Doubted:    -
      PELL: SHED. That makes three times. Rehearsed, I think.
            Crime:      MARMALADE 58, HAT 52, LEMON 52
            Place:      SHED 50
            Implement:  -
            Accomplice: -
            Twice:      -
            Doubted:    SHED
      The needle does not lie: MARMALADE 58, SHED 50, HAT 42.
      === FLED ===
      """
    expect beliefs_in(output) == expected
    expect output.contains("(Your answer to question 4 tied HAT to SHED.)")
  })
}

test "a thought backs nothing up" {
  with_game(() => {
    expected = """
            (Your nerves spread to TUBA 42.)
      YOU:  No.
            (You named nothing, so your nerves have nowhere to go.)
      PELL: LLAMA. And nothing to say about it. Invented, I think.
      """
    expect played(["Yes.", "Only with my llama.", "/think a tuba", "No."]).contains(expected)
  })
}

test "a thought teaches him no name" {
  with_game(() => {
    start: List<Text> = ["Yes.", "/think of Ahmed"]
    expect played(start + ["Ahmed did it."]).contains("did it.\n      (You named nothing,")
    expect played(start + ["I saw Ahmed."]).contains("while AHMED kept watch.")
  })
}

test "a thought shows in /mind at once, and in his notebook only once you say it" {
  with_game(() => {
    replies: List<Text> = [
      "Yes.", "/think a turnip", "/mind", "/notes", "I prefer a turnip.", "/quit", "2",
    ]
    output = played(replies, seed: 3)
    answer = """
      YOU:  I prefer a turnip.
            TURNIP      [==========/..........]  50  JUMPS

      --- Question 3 of 13 ---
      PELL: Well, well. What does your family think about the TURNIP?
            TURNIP      [==========/..........]  50  JUMPS
            (Your thought at question 2 tied TURNIP to MARMALADE.)
      """
    explanation = """
      You said TURNIP, and the needle read 50.
        TURNIP 50 -> MARMALADE 58
            You thought of them together at question 2.
        MARMALADE 58 -> CAKE 100
      """
    expect output.contains("ACCOUNTS 50, TURNIP 50, DIET 48")
    expect pages_in(output) == pages_in(played(["Yes.", "/notes"], seed: 3))
    expect output.contains(answer) and output.contains(explanation)
    expect output.contains("The needle does not lie: TURNIP 50, MARMALADE 58.")
  })
}

test "the needle gives a thought away in a line-up" {
  with_game(() => {
    noes: List<Text> = List.filled(6, "No.")
    output = played(noes + ["/think the cellar", "No."] + noes + ["11"], seed: 3)
    expected = """
            BASEMENT    [==================/..]  92  LEAPS
            CUPBOARD    [/....................]   0  lies still
            LIFT        [/....................]   0  lies still
            ROOF        [=============/.......]  66  JUMPS
            (Your thought at question 7 tied BASEMENT to CAKE.)
      """
    expect output.contains(expected)
    expect output.contains("The needle does not lie: CAKE 100, BASEMENT 92, TROWEL 60,")
    expect output.contains("92 -> CAKE 100\n      You thought of them together at question 7.")
  })
}

test "his word that a thought warmed is a suspect once you say it" {
  with_game(() => {
    output = played(["/think cake", "/notes", "The weather is fine.", "/quit", "all"], seed: 3)
    expected = """
      --- Question 1 ---
      You said WEATHER, and the needle read 92.
        WEATHER 92 -> CAKE 100
            You thought of them together at question 1.

      --- Question 2 ---
      Nothing in it led to the cake, at the time.
      """
    expect output.contains("Crime:      -\n") and output.contains(expected)
    expect output.contains("sold the WEATHER to our competitors")
    expect output.contains("   1. WEATHER     [==================/..]  92  LEAPS\n")
  })
}
