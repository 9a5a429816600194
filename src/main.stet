// The game's conversation with the terminal, a whole line at a time.
import cli
import io
import printf
import ./debrief
import ./ending
import ./interview { Interview }
import ./memories { Afternoon }
import ./screen

// Sit through a lie detector interview about a cake that you ate.
data Options {
  seed: Int?,  // replay the same Friday afternoon
}

Options is cli.Cli { seed as "--seed N" }

// He hears the line that was just typed, or silence if you left. A command is never an answer.
claim before Interview.answer(_, answer) {
  last read_reply returned reply and answer == (reply else "") and not answer.starts_with("/")
}

// The question on the screen is the one that he chose.
claim before screen.asking(session, question) { session.question() == question }

fn show(lines: [Text]) {
  for line in lines { Console.print(line) }
}

// Returns none when the player quits, or the input ends.
fn read_reply(edit input: io.Reader) -> Text? {
  reply = (try input.read_line()).utf8_lossy().trim()

  // A terminal has shown the line already.
  if not Terminal.is_terminal(:input) {
    show(
      screen.paragraph(
        "YOU:  ",
        if reply == "" { "..." } else { printf.replace_control_chars(reply) },
      )
    )
  }

  if reply.lower_ascii() == "/quit" { none } else { reply }
}

// Deals with commands until the player answers, or leaves.
fn read_answer(edit input: io.Reader, session: Interview) -> Text? {
  loop {
    reply = try read_reply(edit input)
    if not reply.starts_with("/") { return reply }
    show(
      if reply.lower_ascii() == "/mind" { screen.nerves(session.mind_now()) } else { screen.help() }
    )
  }
}

// Returns false if the player leaves before the end.
fn sit_through(edit input: io.Reader, edit session: Interview) -> Bool {
  while session.question() is some(question) {
    show(screen.asking(session, question))
    answer = read_answer(edit input, session) else {
      session.answer("")  // He has already seen the needle at this question.
      return false
    }

    session.answer(answer)
    show(screen.answered(session))
  }

  true
}

fn look_back(edit input: io.Reader, session: Interview) {
  // Only /quit or the end of the input stops you asking.
  claim if succeeds { last read_reply returned none }

  show(debrief.chart(session))
  loop {
    show(["", debrief.invitation])
    request = read_reply(edit input) else return
    show(debrief.respond(session, request))
  }
}

fn play(seed: Int) {
  claim never panics

  // Explanations are offered unless the input has already ended.
  claim before look_back(_, _) { io.Reader.read_line never returned none }
  claim if succeeds { look_back called or io.Reader.read_line returned none }

  afternoon = Afternoon.from_seed(seed)
  var input = io.stdin(), session = Interview.new(afternoon.guilty_mind())
  show(screen.opening(afternoon))
  has_fled = not sit_through(edit input, edit session)
  show(ending.report_and_verdict(session.transcript, afternoon, has_fled))
  look_back(edit input, session)
  show(["", "To relive this Friday, play with --seed {seed}."])
}

fn main() -> u8 {
  options = cli.read<Options>("marmalade") catch e { return cli.report(e) }
  play(options.seed else Random.below(10_000)) catch e { return io.report(2, "marmalade: {e}") }
  0
}
