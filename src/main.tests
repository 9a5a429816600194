// What the tests of whole games share. Those run the real main on a simulated machine, and are in
// a file for each feature, such as game_doubts.tests.
import server/scenarios { run_command }

pub fn with_game(scene: fn()) { scenarios.run(main, autostart: false, scene) }

// Plays a game that has to end well, and returns what it printed.
pub fn played(replies: [Text], seed: Int = 1) -> Text {
  outcome = run_command("--seed {seed}", input: replies.map(reply => "{reply}\n").join(""))
  expect outcome.exit_code == 0 and outcome.stderr == ""
  outcome.stdout
}

// Anything that can be typed on one line.
pub type Line = Text where not it.has('\n')

// What follows the chart, and each line that's typed after it.
pub const offer = "To see why it moved, type a question's number, or 'all'. /quit leaves."

// With seed 3, he doubts the turnip, and takes the prize for the deed and the sponge for the
// motive.
pub const prize_turnip: List<Text> = [
  "Maureen, the shed, a tuba, a turnip.",
  "For a turnip.",
  "I had a turnip on Friday.",
  "With my turnip.",
  "Only the turnip.",
  "I have it on a boat.",
  "No.",
  "On the carpet.",
  "Like a prize turnip.",
  "A prize for my turnip.",
  "The shed, with a sausage.",
  "The tuba was the prize for my turnip.",
  "Only my sponge.",
]

// The text on one line, so that a test needn't know where it wraps.
pub fn unwrapped(text: Str) -> Text { text.words().list().join(" ") }

// Each page of the notebook that was shown, without its opening line.
pub fn pages_in(output: Str) -> List<Text> {
  shown = output.split_text("      (You read his notebook, upside down.)\n").list()
  shown[1..].map(rest => {
    lines = rest.lines()
    lines[..lines.find_where(line => not line.starts_with("      ")) else lines.size].join("\n")
  })
}

// What the output shows of his beliefs: his doubts, his notebook, his evidence and the verdict.
pub fn beliefs_in(output: Str) -> Text {
  starts = ["      Crime:", "The needle does not lie:", "P.S.", "=== "]
  var kept = List<Str>(), is_wanted = false
  for line in output.lines() {
    if line == "" or line.starts_with("YOU:") { is_wanted = false }
    if starts.any(start => line.starts_with(start)) { is_wanted = true }
    if line.starts_with("=== CONFIDENTIAL") or line == "=== THE CHART ===" { is_wanted = false }
    if line.strip_prefix("PELL: ") is some(speech) { is_wanted = speech[1] is 'A'..='Z' }
    if is_wanted { kept.push(line) }
  }

  kept.join("\n")
}
