// These tests run the real main on a simulated machine.
import server/scenarios { becomes_true, run_command, start_command }
import ./players { Answers, sat_through, typed }
import ./report
import ./theory

with scenarios

pub fn with_game(scene: fn()) { scenarios.run(main, autostart: false, scene) }

// Plays a game that has to end well, and returns what it printed.
pub fn played(replies: [Text], seed: Int = 1) -> Text {
  outcome = run_command("--seed {seed}", input: replies.map(reply => "{reply}\n").join(""))
  expect outcome.exit_code == 0 and outcome.stderr == ""
  outcome.stdout
}

// Anything that can be typed on one line.
pub type Line = Text where not it.has('\n')

// What follows the chart, and each line that's typed after it.
pub const offer = "To see why it moved, type a question's number, or 'all'. /quit leaves."

// With seed 3, he doubts the turnip, and takes the prize for the deed and the sponge for the
// motive.
pub const prize_turnip: List<Text> = [
  "Maureen, the shed, a tuba, a turnip.",
  "For a turnip.",
  "I had a turnip on Friday.",
  "With my turnip.",
  "Only the turnip.",
  "I have it on a boat.",
  "No.",
  "On the carpet.",
  "Like a prize turnip.",
  "A prize for my turnip.",
  "The shed, with a sausage.",
  "The tuba was the prize for my turnip.",
  "Only my sponge.",
]

// The text on one line, so that a test needn't know where it wraps.
pub fn unwrapped(text: Str) -> Text { text.words().list().join(" ") }

// Each page of the notebook that was shown, without its opening line.
pub fn pages_in(output: Str) -> List<Text> {
  shown = output.split_text("      (You read his notebook, upside down.)\n").list()
  shown[1..].map(rest => {
    lines = rest.lines()
    lines[..lines.find_where(line => not line.starts_with("      ")) else lines.size].join("\n")
  })
}

// What the output shows of his beliefs: his doubts, his notebook, his evidence and the verdict.
pub fn beliefs_in(output: Str) -> Text {
  starts = ["      Crime:", "The needle does not lie:", "P.S.", "=== "]
  var kept = List<Str>(), is_wanted = false
  for line in output.lines() {
    if line == "" or line.starts_with("YOU:") { is_wanted = false }
    if starts.any(start => line.starts_with(start)) { is_wanted = true }
    if line.starts_with("=== CONFIDENTIAL") or line == "=== THE CHART ===" { is_wanted = false }
    if line.strip_prefix("PELL: ") is some(speech) { is_wanted = speech[1] is 'A'..='Z' }
    if is_wanted { kept.push(line) }
  }

  kept.join("\n")
}

test "the needle jumps at marmalade, and an answer spreads it" {
  with_game(() => {
    expected = """
      PELL: I see. Do you take MARMALADE in the mornings?
            MARMALADE   [===========/.........]  58  JUMPS
            (It had three layers, with marmalade between them.)
      YOU:  My llama prefers jam.
            JAM         [========/............]  44  JUMPS
            (Your nerves spread to LLAMA 50, JAM 50.)
      """
    expect played(["Yes.", "My llama prefers jam."]).contains(expected)
  })
}

test "each question is shown before its answer is read" {
  with_game(() => {
    game = start_command("", has_terminal: true)
    expect becomes_true(1s, () => game.terminal_output().contains("lies still"))
    game.type_text("Yes.\n")
    expect becomes_true(1s, () => game.terminal_output().contains("JUMPS"))
    expect not game.terminal_output().contains("YOU:")
  })
}

test "a seed has to be a number" {
  with_game(() => { expect run_command("--seed cake").exit_code == 2 })
}

test "a twitch in your answer is shown, and /mind keeps up with your answers" {
  with_game(() => {
    output = played(["Yes.", "My office llama.", "/mind"])
    expect output.contains("OFFICE      [=====/...............]  26  twitches")
    (_, some(rest)) = output.cut_text("(Try not to think about") else panic("/mind wasn't shown")
    expect unwrapped(rest.cut(')').0).contains("LLAMA 50")
  })
}

test "an answer is made safe wherever it's quoted" {
  with_game(() => {
    output = played(["Yes.", "A \u{1B}[2J turnip.", "For toast.", "/quit", "3"])
    expect output.contains("own words: \"A ") and output.contains("at question 2: \"A ")
    expect not output.contains("\u{1B}")
  })
}

test "you're told when an answer wasted a jump" {
  with_game(() => {
    expect played(["No.", "No.", "A turnip."]).count("You named nothing") == 1
  })
}

test "all that he says and writes is what the transcript gives" (seed: Int, answers: Answers) {
  with_game(() => {
    so_far = sat_through(Afternoon.from_seed(seed), answers).transcript
    output = unwrapped(played(answers.map(answer => typed(answer)), seed))
    for at, exchange in so_far {
      gauges = exchange.asked.map(reading => screen.gauge(reading)).join(" ")
      expect output.contains(
        unwrapped("{at + 1} of 13 --- PELL: {exchange.question.text} {gauges}")
      )
    }

    paragraphs = report.write_up(so_far, theory.form_theory(so_far)).join(" ")
    expect output.contains(unwrapped("(Second Class) === {paragraphs} ==="))
  })
}
