// The game's conversation with the terminal, a whole line at a time.
import cli
import io
import printf
import unicode
import ./debrief
import ./ending
import ./interview { Interview }
import ./memories { Afternoon }
import ./screen
import ./transcript { Question }

// Sit through a lie detector interview about a cake that you ate.
data Options {
  seed: Int?,  // replay the same Friday afternoon
}

Options is cli.Cli { seed as "--seed N" }

// After /quit the player can still type, but the input ends for good.
type Exit = quit | end_of_input
type Reply = line(Text) | left(Exit)

// He hears the line that was just typed, or nothing if you left. A command is never an answer.
claim before Interview.answer(_, answer) {
  last read_reply returned reply and match reply {
    :line(text) => answer == text and first_visible(text) != '/'
    :left(_) => answer is none
  }
}

spec fn first_visible(text: Str) -> Char? {
  text.char_list().first_where(c => not c.is_space() and unicode.category(c) is not :format)
}

// The question on the screen is the one that he chose.
claim before screen.asking(session, question) { session.question() == question }

fn show(lines: [Text]) {
  for line in lines { Console.print(line) }
}

// Pasted text often has these, such as a no-break space or a direction mark.
fn is_invisible(c: Char) -> Bool { c.is_space() or unicode.category(c) is :format }

fn without_invisible_ends(line: Str) -> Str {
  claim result.starts_with("/") == (first_visible(result) == '/')

  unicode.trim_where(line, c => is_invisible(c))
}

fn read_reply(edit input: io.Reader) -> Reply {
  line = input.read_line() else return :left(:end_of_input)
  reply = without_invisible_ends(line.utf8_lossy())

  // A terminal has shown the line already.
  if not Terminal.is_terminal(:input) {
    show(
      screen.paragraph(
        "YOU:  ",
        if reply == "" { "..." } else { printf.replace_control_chars(reply) },
      )
    )
  }

  if reply.lower_ascii() == "/quit" { :left(:quit) } else { :line(reply) }
}

// What follows /think, or none if that isn't the line's first word.
fn thought_in(line: Str) -> Str? {
  (command, rest) = unicode.split_prefix_where(line, c => not is_invisible(c))
  if command.lower_ascii() == "/think" { rest } else { none }
}

// Deals with commands until the player answers, or leaves.
fn read_answer(edit input: io.Reader, edit session: Interview, question: Question) -> Reply {
  loop {
    reply = read_reply(edit input)
    :line(text) = reply else return reply
    if not text.starts_with("/") { return reply }
    if thought_in(text) is some(line) {
      outcome = session.think(line)
      show(screen.thinking(session, question, outcome))
      continue
    }

    show(match text.lower_ascii() {
      "/mind" => screen.nerves(session.mind_now())
      "/notes" => screen.notes(session.transcript_if_left())
      else => screen.help()
    })
  }
}

// Returns how the player left, or none if they stayed to the end.
fn sit_through(edit input: io.Reader, edit session: Interview) -> Exit? {
  while session.question() is some(question) {
    show(screen.asking(session, question))
    match read_answer(edit input, edit session, question) {
      :line(answer) => session.answer(answer)
      :left(exit) => {
        session.answer(none)  // He has already seen the needle at this question.
        return exit
      }
    }

    show(screen.answered(session))
  }

  none
}

fn look_back(edit input: io.Reader, session: Interview) {
  // Only /quit or the end of the input stops you asking.
  claim if succeeds { last read_reply returned :left(_) }

  loop {
    show(["", debrief.invitation])
    :line(request) = read_reply(edit input) else return
    show(debrief.respond(session, request))
  }
}

fn play(seed: Int) {
  claim never panics

  // Explanations are offered unless the input has already ended.
  claim before look_back(_, _) { io.Reader.read_line never returned none }
  claim if succeeds { look_back called or io.Reader.read_line returned none }

  afternoon = Afternoon.from_seed(seed)
  var input = io.stdin(), session = Interview.new(afternoon.guilty_mind())
  show(screen.opening(afternoon))
  exit = sit_through(edit input, edit session)
  show(ending.report_and_verdict(session.transcript, afternoon, has_fled: exit is not none))
  show(debrief.chart(session))
  if exit != :end_of_input { look_back(edit input, session) }
  show(["", "To relive this Friday, play with --seed {seed}."])
}

fn main() -> u8 {
  options = cli.read<Options>("marmalade") catch e { return cli.report(e) }
  play(options.seed else Random.below(10_000)) catch e { return io.report(2, "marmalade: {e}") }
  0
}
