// What a typed line means, while a question waits and after the chart.
import unicode

pub type Move =
  | answer       // any line that doesn't start with a slash
  | think(Text)  // with the rest of the line
  | mind
  | notes
  | help  // or any command that isn't known
  | quit

// The line has to be without its invisible ends, here and below.
pub fn during_questions(line: Str) -> Move {
  if not line.starts_with("/") { return :answer }
  (command, rest) = unicode.split_prefix_where(line, c => not is_invisible(c))
  if command.lower_ascii() == "/think" { return :think(rest) }
  match line.lower_ascii() {
    "/mind" => :mind
    "/notes" => :notes
    "/quit" => :quit
    else => :help
  }
}

pub type Request =
  | explain(Int)  // with a number, which may not be a question's
  | explain_all
  | notes
  | quit
  | nothing

pub fn after_chart(line: Str) -> Request {
  match during_questions(line) {
    :notes => :notes
    :quit => :quit
    :think(_) | :mind | :help => :nothing
    :answer if line.lower_ascii() == "all" => :explain_all
    :answer => if line.to_int() is some(number) { :explain(number) } else { :nothing }
  }
}

pub fn without_invisible_ends(line: Str) -> Str {
  claim result.starts_with("/") == (first_visible(result) == '/')

  unicode.trim_where(line, c => is_invisible(c))
}

// Pasted text often has these, such as a no-break space or a direction mark.
fn is_invisible(c: Char) -> Bool { c.is_space() or unicode.category(c) is :format }

pub spec fn first_visible(text: Str) -> Char? {
  text.char_list().first_where(c => not c.is_space() and unicode.category(c) is not :format)
}
