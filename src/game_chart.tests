// Whole games that go on after the chart, where you can ask why the needle moved.
import unicode
import server/scenarios
import ./main { Line, offer, played, unwrapped, with_game }
import ./spellings { invisibles }

with scenarios

type Request = number(Int) | all | command(Line) | other(Line) | quit

test "afterward you can ask why, until you leave" {
  with_game(() => {
    output = played(List.filled(13, "No.") + ["2", "14", "/quit", "1"])
    expect output.contains("   2. MARMALADE   [===========/.........]  58  JUMPS\n")
    expect output.contains("MARMALADE 58 -> CAKE 100") and output.contains("no question 14.")
    expect not output.contains("Nothing in it") and output.ends_with("--seed 1.\n")
  })
}

test "an explanation cuts a long answer short, and his report quotes all of it" {
  with_game(() => {
    answer = "Only with my llama, {"and not very often, ".repeat(10)}I must say."
    expected = """
        LLAMA 50 -> MARMALADE 58
            You tied them together at question 2: "Only with my llama, and not very
            often, and not very often, and not very often, and not very often, and
            not very often, and not very often, and not very often, and not very
            often, and not very often, ..."
        MARMALADE 58 -> CAKE 100
      """
    output = played(["Yes.", answer, "It hates cake.", "/quit", "3", "/quit"])
    expect output.contains(expected) and unwrapped(output).contains("own words: \"{answer}\"")
  })
}

test "after the chart, a line that asks for nothing just brings the offer again" {
  with_game(() => {
    expected = """
         2. MARMALADE   [===========/.........]  58  JUMPS

      {offer}
      YOU:  why 2

      {offer}
      YOU:  ...

      {offer}
      YOU:  14
      There was no question 14.

      {offer}
      YOU:  2

      --- Question 2 ---
      He said MARMALADE, and the needle read 58.
        MARMALADE 58 -> CAKE 100
            It had three layers, with marmalade between them.

      {offer}
      YOU:  /quit

      To relive this Friday, play with --seed 3.

      """
    output = played(["Yes.", "/quit", "why 2", "", "14", "2", "/quit", "1"], seed: 3)
    expect output.ends_with(expected)
  })
}

test "after the chart, every line is heard until /quit or the end of the input" (
  requests: List<Request>,
) {
  with_game(() => {
    lines: List<Text> = requests.map(request => match request {
      :number(number) => "{number}"
      :all => "all"
      :command(name) => "/{name}"
      :other(line) => line
      :quit => " /Quit"
    })

    questions: List<Text> = each(List.filled(13, "No."), ["No.", "/quit"])
    output = played(questions + lines)
    bare = lines.map(line => unicode.trim_where(line, c => invisibles.has(c)).lower_ascii())
    heard = bare.find("/quit") else lines.size
    expect output.lines().count(line => line == offer) == heard + 1
    expect output.ends_with("--seed 1.\n")
  })
}

test "there's no offer if the input ended during the questions" {
  with_game(() => {
    expected = """
         2. MARMALADE   [===========/.........]  58  JUMPS

      To relive this Friday, play with --seed 3.

      """
    expect played(["Yes."], seed: 3).ends_with(expected)
  })
}

test "wherever you leave, there's a chart, and an offer unless the input ended first" {
  with_game(() => {
    count = each(0..=13)
    last: List<Text> = each([], ["/mind"], ["/quit"])
    output = played(List.filled(count, "No.") + last)
    expect output.contains("=== THE CHART ===") and output.ends_with("--seed 1.\n")
    expect output.contains(offer) == (count == 13 or last == ["/quit"])
    expect output.contains("=== FLED ===") == (count < 13)
  })
}
