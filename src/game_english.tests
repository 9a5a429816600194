// Whole games that turn on how your English is read.
import server/scenarios
import ./main { played, unwrapped, with_game }
import ./players { Word }
import ./spellings { Twin }

with scenarios

type Term = plain(Word) | twin(Twin)
type Terms = List<Term> where it.size <= 8

// Plays a game and asks for every explanation, with each twin typed as `spell` has it.
fn played_with(answers: [Terms], seed: Int, spell: fn(Twin) -> Text) -> Text {
  lines = answers.map(
    terms => terms
      .map(term => match term {
        :plain(word) => "{word.name}"
        :twin(twin) => spell(twin)
      })
      .join(" ")
  )

  unwrapped(played(lines + ["all"], seed))
}

// Words whose reading depends on where a sentence ends.
table Scrap | text: Str {
  adverb    | "Certainly"
  adjective | "Brown"
  unknown   | "gazebo"
  guilty    | "cake"
  place     | "in the"
  title     | "Mr"
  doctor    | "Dr"
  think     | "/think"
}

table Joint | text: Str {
  dots      | "…"
  spaced    | " … "
  doubled   | "……"
  then_stop | "…."
  stop_then | ".…"
  quoted    | "'…'"
  space     | " "
}

type Scraps = List<(Joint, Scrap)> where it.size <= 5

test "a word from the list can give away the real place" {
  with_game(() => {
    output = played(["The elevator, or the lift.", "/quit"], seed: 4)
    expected = """
      YOU:  The elevator, or the lift.
            LIFT        [=============/.......]  66  JUMPS
            (Your nerves spread to WEATHER 58.)
      """
    expect output.contains(expected) and output.contains("somewhere about the LIFT,")
    expect output.contains("own words: \"The elevator, or the lift.\"")
    expect unwrapped(output).contains("in the lift, between floors HE KNOWS")
  })
}

test "words from the list are read and linked as their partners" {
  with_game(() => {
    output = played(["Gateaux in the cellar, a closet or the rooftop.", "/quit"], seed: 6)
    expected = """
            GATEAU      [===================/.]  96  LEAPS
            BASEMENT    [=============/.......]  66  JUMPS
            (Your nerves spread to WEATHER 88, BASEMENT 88, CUPBOARD 88, ROOF 88.)
      """
    expect output.contains(expected) and output.count("HE KNOWS") == 2
  })
}

test "he prints his own word for a thing, and quotes yours" {
  with_game(() => {
    answer = "Only in ELEVATORS, with the caretaker's llama."
    output = unwrapped(played(["Yes.", answer, "/quit", "3"], seed: 3))
    expect output.contains("YOU: {answer} (Your nerves spread to LIFT 50, JANITOR 50, LLAMA 50.)")
    expect output.contains("own words: \"{answer}\"")
      and output.contains("question 2: \"{answer}\"")
  })
}

test "a word from the list changes nothing but the echo and quotations" (
  seed: Int,
  answers: [Terms; 13],
) {
  with_game(() => {
    // The brackets show where a twin is echoed or quoted.
    var output = played_with(answers, seed, twin => "<{twin.other}>")
    for twin in Twin.all {
      is_typed = answers.any(terms => terms.has(:twin(twin)))
      expect output.contains("<{twin.other}>") == is_typed
      output = output.replace("<{twin.other}>", "<{twin.usual}>")
    }

    expect output == played_with(answers, seed, twin => "<{twin.usual}>")
  })
}

test "a word of no clear kind can be the crime, and his finding has it in quotes" {
  with_game(() => {
    replies: List<Text> = ["The lift, wobble.", "Wobble, a tuba.", "/notes", "/quit", "/quit"]
    output = unwrapped(played(replies, seed: 4))
    expect output.contains("Crime: WOBBLE 58 Place: LIFT 70 Implement: TUBA 58 Accomplice: -")
    expect output.contains(
      "the subject committed an act known in criminal circles as 'WOBBLE', "
        + "somewhere about the LIFT,"
    )
  })
}

test "a thing takes its kind past words in -ly or -ed that follow its article" {
  with_game(() => {
    start: List<Text> = [
      "Yes.",
      "I sat in the abandoned gazebo.",
      "Only with a really lovely borrowed theremin.",
      "Like a turnip.",
    ]
    output = played(start + List.filled(9, "No.") + ["/notes", "/quit"], seed: 3)
    expected = """
            Crime:      CAKE (pin), ICING 88, RIBBON 86
            Place:      ROOF 66, GAZEBO 54
            Implement:  TROWEL 60, THEREMIN 42
      """
    expect output.contains("Have you ever left the GAZEBO in a hurry?")
    expect output.contains("ROOF, GAZEBO. Been") and output.contains("TROWEL, THEREMIN. Are")
    expect output.contains(expected)
  })
}

test "an adverb after a thing ends its phrase, so the thing keeps its kind" {
  with_game(() => {
    output = unwrapped(played(["Yes.", "I sat in the gazebo quietly munching.", "/notes"], seed: 4))
    expect output.contains("(Your nerves spread to GAZEBO 50, MUNCHING 50.)")
    expect output.contains("Crime: MARMALADE 58 Place: GAZEBO 50 Implement: -")
    expect output.contains("somewhere about the GAZEBO, acting alone.")
  })
}

test "after Mr or Mrs a name needs no capital, and small talk names no one" {
  with_game(() => {
    replies: List<Text> = [
      "Yes.",
      "i was with mr brown",
      "ASK MRS. HIGGINS.",
      "the mrs loves it",
      "/notes",
    ]
    output = played(replies, seed: 3)
    expect output.contains("Would you describe BROWN as punctual?")
    expect output.contains("YOU:  ASK MRS. HIGGINS.\n      (Your nerves spread to HIGGINS 42.)\n")
    expect output.contains("YOU:  the mrs loves it\n\n")
    expect output.contains("Accomplice: BROWN 50\n") and output.contains("while BROWN kept watch.")
  })
}

test "a title and a name in capitals throughout make a person" {
  with_game(() => {
    expect unwrapped(played(["Yes.", "MR. HIGGINS"], seed: 3)).contains("while HIGGINS kept watch.")
  })
}

test "a word that only ends like a title ends its sentence" {
  with_game(() => {
    output = played(["Yes.", "Only at ATMs. Certainly not."], seed: 3)
    expect output.contains("(Your nerves spread to ATMS 50.)")
  })
}

test "a stop after a quoted title ends its sentence" {
  with_game(() => {
    output = played(["Yes.", "They call me 'Mr'. Certainly not.", "/notes", "/quit", "/quit"], 3)
    expect output.contains("Certainly not.\n      (You named nothing,")
    expect output.contains("Accomplice: -\n") and output.contains("acting alone.")
  })
}

test "a one-character ellipsis ends a sentence, and is echoed and quoted as typed" {
  with_game(() => {
    replies: List<Text> = [
      "Yes.",
      "Hmm… Certainly not.",
      "Only with jams. Absolutely.",
      "Well…Possibly ms. Brown.",
    ]
    output = played(replies + ["/notes", "/quit", "/quit"], seed: 3)
    expect output.contains("YOU:  Hmm… Certainly not.\n      (You named nothing,")
    expect output.contains("44  JUMPS\n      (Your nerves spread to TOAST 36.)\n")
    expect output.contains(
      "YOU:  Well…Possibly ms. Brown.\n      (Your nerves spread to BROWN 64.)"
    )
    expect output.contains("The needle does not lie: ORANGE 72, BROWN 64, MARMALADE 58.")
    expect output.contains("own words: \"Well…Possibly ms. Brown.\"")
  })
}

test "an ellipsis for three dots changes nothing but the echo and quotations" (
  seed: Int,
  answers: [(Scrap, Scraps); 13],
) {
  with_game(() => {
    lines = answers.map(((first, rest)) => {
      first.text + rest.map(((joint, scrap)) => joint.text + scrap.text).join("")
    })

    dotted = lines.map(line => line.replace("…", "..."))
    output = unwrapped(played(lines + ["/notes", "all"], seed))
    expect output.replace("…", "...") == unwrapped(played(dotted + ["/notes", "all"], seed))
    for line in lines { expect output.contains(unwrapped("YOU: {line}")) }
  })
}
