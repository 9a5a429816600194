// Whole games that tell commands from answers, whatever invisible characters come with them.
import server/scenarios { run_command }
import ./main { Line, offer, played, with_game }
import ./players { Answer, Turn, Word, typed }
import ./spellings { invisibles }

with scenarios

type Invisible = Int where 0 <= it < invisibles.size
type Padding = List<Invisible> where it.size <= 4
type Move = say(Answer) | think(Word) | ask(Turn) | all | notes | mind | quit | other(Line)

fn Move.line(self) -> Text {
  match self {
    :say(answer) => typed(answer)
    :think(word) => "/think {word.name}"
    :ask(at) => "{at + 1}"
    :all => "all"
    :notes => "/notes"
    :mind => "/mind"
    :quit => "/quit"
    :other(line) => line
  }
}

fn spelled(padding: Padding) -> Text { padding.map(at => "{invisibles[at]}").join("") }

test "commands don't use up a question" {
  with_game(() => {
    output = played(["/mind", "/help", "/nonsense", "/QUIT", "Yes."])
    expect output.contains("(Try not to think about CAKE 100, GATEAU 96,")
    expect output.count("/quit flees") == 3 and not output.contains("Question 2")
  })
}

test "the opening and the help tell of his notebook, his doubts and your thought" {
  with_game(() => {
    expected = """
      Type your answers. /mind shows your nerves, /help shows this, and /quit flees.
      /notes shows what he suspects. He doubts a thing that you drag in three times,
      or that you can't back up with another when he asks about it.
      /think and one thing ties it to his word, unheard. You can do that once.

      """
    expect played(["/help"]).count(expected) == 2
  })
}

test "a blank line is a silent answer, and spaces don't hide a command" {
  with_game(() => {
    output = played(["", "  /MIND ", " /quit"])
    expect output.contains("YOU:  ...\n") and output.contains("PELL: Subject says nothing.")
    expect output.contains("(Try not to think") and not output.contains("Question 3")
  })
}

test "a line can end in CR LF, and the last one needs no ending" {
  with_game(() => {
    outcome = run_command("--seed 5", input: "Yes.\r\nA turnip.\r\n/quit")
    expect outcome.exit_code == 0 and outcome.stdout == played(["Yes.", "A turnip.", "/quit"], 5)
    expect outcome.stdout.ends_with("{offer}\n\nTo relive this Friday, play with --seed 5.\n")
  })
}

test "a command that's pasted with invisible characters is still a command" {
  with_game(() => {
    questions: List<Text> = [
      "Yes.",
      "\u{A0}/think a turnip",
      "\u{200B}/notes\u{A0}",
      "No.",
      "\u{FEFF} /quit\u{200B}",
    ]
    output = played(questions + ["\u{3000}3\u{2060}", "\u{202A}/quit\u{A0}", "1"], seed: 3)
    expected = """
      YOU:  /think a turnip
            (You think hard about TURNIP.)
            (Your nerves spread to TURNIP 50.)
      YOU:  /notes
            (You read his notebook, upside down.)
      """
    expect output.contains(expected) and output.contains("He said TOAST, and the needle read 22.")
    expect output
      == played(["Yes.", "/think a turnip", "/notes", "No.", "/quit", "3", "/quit"], seed: 3)
  })
}

test "a no-break space can follow /think, and a line of invisible characters is silence" {
  with_game(() => {
    start: List<Text> = ["\u{FEFF}Yes.", "/think\u{A0}the shed", "\u{A0}\u{200B}"]
    output = played(start + ["\u{200E}\u{2003}Only in the shed.\u{A0}", "/quit", "/quit"], seed: 5)
    expected = """
      YOU:  /think\u{A0}the shed
            (You think hard about SHED.)
            (Your nerves spread to SHED 50.)
      YOU:  ...
            (You named nothing, so your nerves have nowhere to go.)

      --- Question 3 of 13 ---
      PELL: Subject says nothing. Speaking of marmalade. How do you like your TOAST?
            TOAST       [====/................]  22  twitches
            (Toast is where marmalade is supposed to go.)
      YOU:  Only in the shed.
            SHED        [==========/..........]  50  JUMPS
      """
    expect output.contains(expected) and output.contains("own words: \"Only in the shed.\"\n")
  })
}

test "every invisible character is dropped from a line's ends, and can follow /think" {
  with_game(() => {
    c = each(invisibles)
    lines: List<Text> = [
      "Yes.", "/notes", "/think a turnip", "", "A turnip.", "/quit", "2", "all", "/quit", "1",
    ]
    plain = played(lines)
    expect played(lines.map(line => "{c}{line}{c}")) == plain

    // Inside a line it's echoed, if that's safe.
    echo = "/think{if c.is_unsafe_to_print() { '\u{FFFD}' } else { c }}a turnip"
    expect played(lines[..2] + ["/think{c}a turnip"] + lines[3..])
      == plain.replace("/think a turnip", echo)
  })
}

test "any mix of invisible characters at the ends of any lines changes nothing" (
  seed: Int,
  moves: List<(Padding, Move, Padding)>,
) {
  with_game(() => {
    plain = moves.map(((_, move, _)) => move.line())
    padded = moves.map(((start, move, end)) => spelled(start) + move.line() + spelled(end))
    expect played(padded, seed) == played(plain, seed)
  })
}
