// The game's conversation with the terminal, a whole line at a time.
import cli
import io
import printf
import ./commands
import ./debrief
import ./ending
import ./interview { Interview }
import ./memories { Afternoon }
import ./screen
import ./transcript { Question }

// Sit through a lie detector interview about a cake that you ate.
data Options {
  seed: Int?,  // replay the same Friday afternoon
}

Options is cli.Cli { seed as "--seed N" }

// After /quit the player can still type, but the input ends for good.
type Exit = quit | end_of_input
type Reply = answer(Text) | left(Exit)

// He hears the line that was just typed, or nothing if you left. A command is never an answer.
claim before Interview.answer(_, answer) {
  last read_line returned line
    and if is_leaving(line) {
      answer is none
    } else {
      line is some(text) and answer == text and commands.first_visible(text) != '/'
    }
}

spec fn is_leaving(line: Text?) -> Bool {
  text = line else return true
  text.lower_ascii() == "/quit"
}

// The question on the screen is the one that he chose.
claim before screen.asking(session, question) { session.question() == question }

fn show(lines: [Text]) {
  for line in lines { Console.print(line) }
}

// Returns the next line without its invisible ends, or none once the input has ended.
fn read_line(edit input: io.Reader) -> Text? {
  claim if succeeds and result is some(text) {
    text.starts_with("/") == (commands.first_visible(text) == '/')
  }

  bytes = try input.read_line()
  line = commands.without_invisible_ends(bytes.utf8_lossy())

  // A terminal has shown the line already.
  if not Terminal.is_terminal(:input) {
    echo = if line == "" { "..." } else { printf.replace_control_chars(line) }
    show(screen.paragraph("YOU:  ", echo))
  }

  line
}

// Deals with commands until the player answers, or leaves.
fn read_answer(edit input: io.Reader, edit session: Interview, question: Question) -> Reply {
  loop {
    line = read_line(edit input) else return :left(:end_of_input)
    match commands.during_questions(line) {
      :answer => return :answer(line)
      :think(rest) => {
        outcome = session.think(rest)
        show(screen.thinking(session, question, outcome))
      }
      :mind => show(screen.nerves(session.mind_now()))
      :notes => show(screen.notes(session.transcript_if_left()))
      :help => show(screen.help())
      :quit => return :left(:quit)
    }
  }
}

// Returns how the player left, or none if they stayed to the end.
fn sit_through(edit input: io.Reader, edit session: Interview) -> Exit? {
  while session.question() is some(question) {
    show(screen.asking(session, question))
    match read_answer(edit input, edit session, question) {
      :answer(answer) => session.answer(answer)
      :left(exit) => {
        session.answer(none)  // He has already seen the needle at this question.
        return exit
      }
    }

    show(screen.answered(session))
  }

  none
}

fn look_back(edit input: io.Reader, session: Interview) {
  // Only /quit or the end of the input stops you asking.
  claim if succeeds { last read_line returned line and is_leaving(line) }

  loop {
    show(["", debrief.invitation])
    line = read_line(edit input) else return
    match commands.after_chart(line) {
      :explain(number) => show(debrief.explain_question(session, number))
      :explain_all => show(debrief.explain_all(session))
      :notes => show(screen.notes(session.transcript))
      :quit => return
      :nothing => {}
    }
  }
}

fn play(seed: Int) {
  claim never panics

  // Explanations are offered unless the input has already ended.
  claim before look_back(_, _) { io.Reader.read_line never returned none }
  claim if succeeds { look_back called or io.Reader.read_line returned none }

  afternoon = Afternoon.from_seed(seed)
  var input = io.stdin(), session = Interview.new(afternoon.guilty_mind())
  show(screen.opening(afternoon))
  exit = sit_through(edit input, edit session)
  show(ending.report_and_verdict(session.transcript, afternoon, has_fled: exit is not none))
  show(debrief.chart(session))
  if exit != :end_of_input { look_back(edit input, session) }
  show(["", "To relive this Friday, play with --seed {seed}."])
}

fn main() -> u8 {
  options = cli.read<Options>("marmalade") catch e { return cli.report(e) }
  play(options.seed else Random.below(10_000)) catch e { return io.report(2, "marmalade: {e}") }
  0
}
