// Whole games in which you read his notebook.
import server/scenarios
import ./main { beliefs_in, pages_in, played, with_game }
import ./players { Answers, Word, typed }

with scenarios

type AnswerCount = Int where 0 <= it < 13

// The things in a row of the notebook, or in one of his lists, without their numbers.
fn things_between(text: Str, start: Str, end: Str) -> List<Text> {
  (_, some(rest)) = text.cut_text(start) else return []
  words = rest.cut_text(end).0.words().map(word => "{word}")
  words.filter(word => word.bytes.all(byte => byte is 'A'..='Z'))
}

test "the notebook counts the question that's waiting, and that question still waits" {
  with_game(() => {
    expected = """
      YOU:  /Notes
            (You read his notebook, upside down.)
            Crime:      MARMALADE 58
            Place:      -
            Implement:  -
            Accomplice: LLAMA 50
            Twice:      -
            Doubted:    -
      YOU:  No.
            (You named nothing, so your nerves have nowhere to go.)
      PELL: LLAMA. And nothing to say about it. Invented, I think.
      """
    expect played(["Yes.", "Only with my aunt and her llama.", "/Notes", "No."]).contains(expected)
  })
}

test "of equal suspects the earliest comes first, and long lists wrap" {
  with_game(() => {
    replies: List<Text> = [
      "Friday, a turnip, a sock, a banana, a potato, a sausage, a lemon, "
        + "the carpet, the porridge, the lighthouse.",
      "A lemon, a sausage, a potato, a banana, a sock, a turnip, "
        + "the carpet, the porridge, the lighthouse.",
      "/notes",
      "The porridge, the lighthouse, "
        + "the carpet, a lemon, a sausage, a potato, a banana, a sock, a turnip.",
      "/notes",
      "/quit",
      "/quit",
    ]
    expected = """
            Crime:      FRIDAY 74, LEMON 48, SAUSAGE 48
            Place:      LIGHTHOUSE 46
            Implement:  -
            Accomplice: -
            Twice:      TURNIP, SOCK, BANANA, POTATO, SAUSAGE, LEMON, CARPET,
                        PORRIDGE, LIGHTHOUSE
            Doubted:    -
      PELL: TURNIP, SOCK, BANANA, POTATO, SAUSAGE, LEMON, CARPET, PORRIDGE. That
            makes three times. Rehearsed, I think.
            Crime:      FRIDAY 74
            Place:      LIGHTHOUSE 50
            Implement:  -
            Accomplice: -
            Twice:      LIGHTHOUSE
            Doubted:    TURNIP, SOCK, BANANA, POTATO, SAUSAGE, LEMON, CARPET,
                        PORRIDGE
      The needle does not lie: FRIDAY 70, LIGHTHOUSE 42.
      P.S. I was not taken in by TURNIP, SOCK, BANANA, POTATO, SAUSAGE, LEMON,
      CARPET, PORRIDGE.
      === FLED ===
      """
    expect beliefs_in(played(replies, seed: 4)) == expected
  })
}

test "the notebook leads with the theory that he writes if you leave then" (
  seed: Int,
  answers: Answers,
  count: AnswerCount,
  thought: Word?,
) {
  with_game(() => {
    var lines = answers[..count].map(answer => typed(answer))
    if thought is some(word) { lines.push("/think {word.name}") }
    output = played(lines + ["/notes", "/quit", "/notes"], seed)
    [page, final_page] = pages_in(output) else panic("the notebook is shown twice")
    expect final_page == page

    crime = things_between(page, "Crime:", "Place:")
    motive = crime[min(crime.size, 1)..].first_items(1)
    leaders = crime.first_items(1)
      + things_between(page, "Place:", "Implement:").first_items(1)
      + things_between(page, "Implement:", "Accomplice:").first_items(1)
      + things_between(page, "Accomplice:", "Twice:").first_items(1)
      + motive
    expect leaders == things_between(output, "The needle does not lie:", ".")
  })
}

test "reading the notebook changes nothing" (seed: Int, answers: Answers) {
  with_game(() => {
    lines = answers.map(answer => typed(answer))
    var output = played(lines.flat_map(line => ["/notes", "/notes", line]) + ["all"], seed)
    for page in pages_in(output) {
      output =
        output.replace("YOU:  /notes\n      (You read his notebook, upside down.)\n{page}\n", "")
    }

    expect output == played(lines + ["all"], seed)
  })
}
