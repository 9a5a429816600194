// These tests run the real main on a simulated machine.
import server/scenarios { becomes_true, run_command, start_command }
import ./players { Answers, sat_through, typed }
import ./report
import ./spellings { invisibles }
import ./theory

with scenarios

pub fn with_game(scene: fn()) { scenarios.run(main, autostart: false, scene) }

// Plays a game that has to end well, and returns what it printed.
pub fn played(replies: [Text], seed: Int = 1) -> Text {
  outcome = run_command("--seed {seed}", input: replies.map(reply => "{reply}\n").join(""))
  expect outcome.exit_code == 0 and outcome.stderr == ""
  outcome.stdout
}

// Anything that can be typed on one line.
pub type Line = Text where not it.has('\n')

// What follows the chart, and each line that's typed after it.
pub const offer = "To see why it moved, type a question's number, or 'all'. /quit leaves."

// With seed 3, he doubts the turnip, and takes the prize for the deed and the sponge for the
// motive.
pub const prize_turnip: List<Text> = [
  "Maureen, the shed, a tuba, a turnip.",
  "For a turnip.",
  "I had a turnip on Friday.",
  "With my turnip.",
  "Only the turnip.",
  "I have it on a boat.",
  "No.",
  "On the carpet.",
  "Like a prize turnip.",
  "A prize for my turnip.",
  "The shed, with a sausage.",
  "The tuba was the prize for my turnip.",
  "Only my sponge.",
]

// The text on one line, so that a test needn't know where it wraps.
pub fn unwrapped(text: Str) -> Text { text.words().list().join(" ") }

// Each page of the notebook that was shown, without its opening line.
pub fn pages_in(output: Str) -> List<Text> {
  shown = output.split_text("      (You read his notebook, upside down.)\n").list()
  shown[1..].map(rest => {
    lines = rest.lines()
    lines[..lines.find_where(line => not line.starts_with("      ")) else lines.size].join("\n")
  })
}

// What the output shows of his beliefs: his doubts, his notebook, his evidence and the verdict.
pub fn beliefs_in(output: Str) -> Text {
  starts = ["      Crime:", "The needle does not lie:", "P.S.", "=== "]
  var kept = List<Str>(), is_wanted = false
  for line in output.lines() {
    if line == "" or line.starts_with("YOU:") { is_wanted = false }
    if starts.any(start => line.starts_with(start)) { is_wanted = true }
    if line.starts_with("=== CONFIDENTIAL") or line == "=== THE CHART ===" { is_wanted = false }
    if line.strip_prefix("PELL: ") is some(speech) { is_wanted = speech[1] is 'A'..='Z' }
    if is_wanted { kept.push(line) }
  }

  kept.join("\n")
}

test "the needle jumps at marmalade, and an answer spreads it" {
  with_game(() => {
    expected = """
      PELL: I see. Do you take MARMALADE in the mornings?
            MARMALADE   [===========/.........]  58  JUMPS
            (It had three layers, with marmalade between them.)
      YOU:  My llama prefers jam.
            JAM         [========/............]  44  JUMPS
            (Your nerves spread to LLAMA 50, JAM 50.)
      """
    expect played(["Yes.", "My llama prefers jam."]).contains(expected)
  })
}

test "each question is shown before its answer is read" {
  with_game(() => {
    game = start_command("", has_terminal: true)
    expect becomes_true(1s, () => game.terminal_output().contains("lies still"))
    game.type_text("Yes.\n")
    expect becomes_true(1s, () => game.terminal_output().contains("JUMPS"))
    expect not game.terminal_output().contains("YOU:")
  })
}

test "a seed has to be a number" {
  with_game(() => { expect run_command("--seed cake").exit_code == 2 })
}

test "a full interview ends in a report and a verdict" {
  with_game(() => {
    output = played(List.filled(13, "No."))
    expect output.contains("It is my finding that the subject ate the CAKE")
    expect output.contains("=== CAUGHT ===") and output.count("HE KNOWS") == 4
  })
}

test "if you flee, he writes up what he has seen" {
  with_game(() => {
    output = played(each(["Yes."], ["Yes.", "/quit"]))
    expect output.contains("MARMALADE 58.") and output.contains("=== FLED ===")
  })
}

test "leaving at the last question is still fleeing" {
  with_game(() => {
    expect played(List.filled(12, "No.")).contains("=== FLED ===")
  })
}

test "you're told, and judged on, the afternoon that's on your mind" (seed: Int) {
  with_game(() => {
    truth = Afternoon.from_seed(seed)
    output = unwrapped(played(List.filled(13, "No."), seed))
    facts = [truth.hideout.account, truth.cutlery.account, truth.witness.account]
    expect output.contains("All of it. You ate it {facts.join(", ")}.")
    expect output.contains("cake HE KNOWS {facts.join(" HE KNOWS ")}. HE KNOWS")
  })
}

test "a twitch in your answer is shown, and /mind keeps up with your answers" {
  with_game(() => {
    output = played(["Yes.", "My office llama.", "/mind"])
    expect output.contains("OFFICE      [=====/...............]  26  twitches")
    (_, some(rest)) = output.cut_text("(Try not to think about") else panic("/mind wasn't shown")
    expect unwrapped(rest.cut(')').0).contains("LLAMA 50")
  })
}

test "an answer is made safe wherever it's quoted" {
  with_game(() => {
    output = played(["Yes.", "A \u{1B}[2J turnip.", "For toast.", "/quit", "3"])
    expect output.contains("own words: \"A ") and output.contains("at question 2: \"A ")
    expect not output.contains("\u{1B}")
  })
}

test "whatever is typed, there's a report that's safe to print" (replies: List<Text>) {
  with_game(() => {
    output = played(replies)
    expect output.contains("=== CONFIDENTIAL REPORT")
    expect not output.char_list().any(c => c != '\n' and c.is_unsafe_to_print())
  })
}

test "afterward you can ask why, until you leave" {
  with_game(() => {
    output = played(List.filled(13, "No.") + ["2", "14", "/quit", "1"])
    expect output.contains("   2. MARMALADE   [===========/.........]  58  JUMPS\n")
    expect output.contains("MARMALADE 58 -> CAKE 100") and output.contains("no question 14.")
    expect not output.contains("Nothing in it") and output.ends_with("--seed 1.\n")
  })
}

test "you're told when an answer wasted a jump" {
  with_game(() => {
    expect played(["No.", "No.", "A turnip."]).count("You named nothing") == 1
  })
}

test "all that he says and writes is what the transcript gives" (seed: Int, answers: Answers) {
  with_game(() => {
    so_far = sat_through(Afternoon.from_seed(seed), answers).transcript
    output = unwrapped(played(answers.map(answer => typed(answer)), seed))
    for at, exchange in so_far {
      gauges = exchange.asked.map(reading => screen.gauge(reading)).join(" ")
      expect output.contains(
        unwrapped("{at + 1} of 13 --- PELL: {exchange.question.text} {gauges}")
      )
    }

    paragraphs = report.write_up(so_far, theory.form_theory(so_far)).join(" ")
    expect output.contains(unwrapped("(Second Class) === {paragraphs} ==="))
  })
}

test "the cake as his motive doesn't spoil the perfect crime, and the ending owns up to it" {
  with_game(() => {
    output = unwrapped(played(prize_turnip, seed: 3))
    expect output.contains("The motive, as so often, was the SPONGE.")
    expect output.contains(
      "=== THE PERFECT CRIME === Mr Pell had the cake under his nose, and took it for the motive. "
        + "He is promoted, and you are asked to judge next year's cakes. You ate the cake he missed it"
    )
  })
}

test "the cake as his motive doesn't get you caught, and the ending owns up to it" {
  with_game(() => {
    start: List<Text> =
      ["Frosting.", "Frosting on a turnip.", "Like a carpet."] + List.filled(4, "No.")
    end: List<Text> = ["Frosting.", "A sock.", "No.", "No.", "No.", "Only my gâteau."]
    output = unwrapped(played(start + end, seed: 4))
    expect output.contains("The motive, as so often, was the GATEAU.")
    expect output.contains(
      "=== GOT AWAY WITH IT === Mr Pell had the cake under his nose, and took it for the motive. "
        + "For years he will wake at night with the feeling that he was close. You ate the cake he "
        + "missed it in the lift, between floors HE KNOWS"
    )
  })
}

test "a word for the cake that's only in his quotation doesn't change the ending" {
  with_game(() => {
    last = "A sponge, a turnip, frosting, the shed, a tuba, Maureen."
    decoys: List<Text> = ["Maureen, the shed, a tuba, frosting.", "A turnip.", "A sock."]
    output = unwrapped(played(decoys + List.filled(9, "No.") + [last], seed: 3))
    expect output.contains("own words: \"{last}\"")
    expect output.contains("=== THE PERFECT CRIME === Not a word of it is true.")
  })
}

test "after the chart, a line that asks for nothing just brings the offer again" {
  with_game(() => {
    expected = """
         2. MARMALADE   [===========/.........]  58  JUMPS

      {offer}
      YOU:  why 2

      {offer}
      YOU:  ...

      {offer}
      YOU:  14
      There was no question 14.

      {offer}
      YOU:  2

      --- Question 2 ---
      He said MARMALADE, and the needle read 58.
        MARMALADE 58 -> CAKE 100
            It had three layers, with marmalade between them.

      {offer}
      YOU:  /quit

      To relive this Friday, play with --seed 3.

      """
    output = played(["Yes.", "/quit", "why 2", "", "14", "2", "/quit", "1"], seed: 3)
    expect output.ends_with(expected)
  })
}

type Request = number(Int) | all | command(Line) | other(Line) | quit

test "after the chart, every line is heard until /quit or the end of the input" (
  requests: List<Request>,
) {
  with_game(() => {
    lines: List<Text> = requests.map(request => match request {
      :number(number) => "{number}"
      :all => "all"
      :command(name) => "/{name}"
      :other(line) => line
      :quit => " /Quit"
    })

    questions: List<Text> = each(List.filled(13, "No."), ["No.", "/quit"])
    output = played(questions + lines)
    bare = lines.map(line => unicode.trim_where(line, c => invisibles.has(c)).lower_ascii())
    heard = bare.find("/quit") else lines.size
    expect output.lines().count(line => line == offer) == heard + 1
    expect output.ends_with("--seed 1.\n")
  })
}

test "there's no offer if the input ended during the questions" {
  with_game(() => {
    expected = """
         2. MARMALADE   [===========/.........]  58  JUMPS

      To relive this Friday, play with --seed 3.

      """
    expect played(["Yes."], seed: 3).ends_with(expected)
  })
}

test "wherever you leave, there's a chart, and an offer unless the input ended first" {
  with_game(() => {
    count = each(0..=13)
    last: List<Text> = each([], ["/mind"], ["/quit"])
    output = played(List.filled(count, "No.") + last)
    expect output.contains("=== THE CHART ===") and output.ends_with("--seed 1.\n")
    expect output.contains(offer) == (count == 13 or last == ["/quit"])
    expect output.contains("=== FLED ===") == (count < 13)
  })
}
