// Whole games, from starting one to what each question and answer prints.
import server/scenarios { becomes_true, run_command, start_command }
import ./main { played, unwrapped, with_game }
import ./memories { Afternoon }
import ./players { Answers, sat_through, typed }
import ./report
import ./screen
import ./theory

with scenarios

const readme: Str = embed "../README.md"

test "the game in README.md runs as shown" {
  with_game(() => {
    lines: List<Text> = ["Yes.", "Only when my aunt visits with her llama.", "/quit", "3"]
    expect readme.contains("printf '{lines.join(`\n`)}\\n' | tmp/main --seed 3\n")
    expect readme.contains("```text\n{played(lines, seed: 3)}```\n")
  })
}

test "a seed has to be a number" {
  with_game(() => {
    outcome = run_command("--seed cake")
    expect outcome.exit_code == 2 and outcome.stdout == "" and outcome.stderr.contains("--seed")
  })
}

test "each question is shown before its answer is read" {
  with_game(() => {
    game = start_command("", has_terminal: true)
    expect becomes_true(1s, () => game.terminal_output().contains("lies still"))
    game.type_text("Yes.\n")
    expect becomes_true(1s, () => game.terminal_output().contains("JUMPS"))
    expect not game.terminal_output().contains("YOU:")
  })
}

test "the needle jumps at marmalade, and an answer spreads it" {
  with_game(() => {
    expected = """
      PELL: I see. Do you take MARMALADE in the mornings?
            MARMALADE   [===========/.........]  58  JUMPS
            (It had three layers, with marmalade between them.)
      YOU:  My llama prefers jam.
            JAM         [========/............]  44  JUMPS
            (Your nerves spread to LLAMA 50, JAM 50.)
      """
    expect played(["Yes.", "My llama prefers jam."]).contains(expected)
  })
}

test "a twitch in your answer is shown, and /mind keeps up with your answers" {
  with_game(() => {
    output = played(["Yes.", "My office llama.", "/mind"])
    expect output.contains("OFFICE      [=====/...............]  26  twitches")
    (_, some(rest)) = output.cut_text("(Try not to think about") else panic("/mind wasn't shown")
    expect unwrapped(rest.cut(')').0).contains("LLAMA 50")
  })
}

test "you're told when an answer wasted a jump" {
  with_game(() => {
    expect played(["No.", "No.", "A turnip."]).count("You named nothing") == 1
  })
}

test "an answer is made safe wherever it's quoted" {
  with_game(() => {
    output = played(["Yes.", "A \u{1B}[2J turnip.", "For toast.", "/quit", "3"])
    expect output.contains("own words: \"A ") and output.contains("at question 2: \"A ")
    expect not output.contains("\u{1B}")
  })
}

test "all that he says and writes is what the transcript gives" (seed: Int, answers: Answers) {
  with_game(() => {
    so_far = sat_through(Afternoon.from_seed(seed), answers).transcript
    output = unwrapped(played(answers.map(answer => typed(answer)), seed))
    for at, exchange in so_far {
      gauges = exchange.asked.map(reading => screen.gauge(reading)).join(" ")
      expect output.contains(
        unwrapped("{at + 1} of 13 --- PELL: {exchange.question.text} {gauges}")
      )
    }

    paragraphs = report.write_up(so_far, theory.form_theory(so_far)).join(" ")
    expect output.contains(unwrapped("(Second Class) === {paragraphs} ==="))
  })
}
