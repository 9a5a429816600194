// Whole games in which he doubts your things, or has no reason to.
import server/scenarios
import ./main { beliefs_in, played, prize_turnip, with_game }

with scenarios

test "he voices a doubt after all else that the answer prints" {
  with_game(() => {
    expected = """
            (You named nothing, so your nerves have nowhere to go.)
      PELL: LLAMA. And nothing to say about it. Invented, I think.

      --- Question 4 of 13 ---
      """
    expect played(["Yes.", "Only with my aunt and her llama.", each("No.", "")]).contains(expected)
  })
}

test "he forgets an invented accomplice" {
  with_game(() => {
    replies: List<Text> = [
      "/notes",
      "Yes.",
      "Only with my aunt and her llama.",
      "/notes",
      "No.",
      "/notes",
      "/quit",
      "/quit",
    ]
    expected = """
            Crime:      -
            Place:      -
            Implement:  -
            Accomplice: -
            Twice:      -
            Doubted:    -
            Crime:      MARMALADE 58
            Place:      -
            Implement:  -
            Accomplice: LLAMA 50
            Twice:      -
            Doubted:    -
      PELL: LLAMA. And nothing to say about it. Invented, I think.
            Crime:      MARMALADE 58
            Place:      -
            Implement:  -
            Accomplice: -
            Twice:      -
            Doubted:    LLAMA
      The needle does not lie: MARMALADE 58.
      P.S. I was not taken in by LLAMA.
      === FLED ===
      """
    expect beliefs_in(played(replies, seed: 3)) == expected
  })
}

test "leaving when he asks about your thing doesn't make him doubt it" {
  with_game(() => {
    replies: List<Text> = [
      "Yes.",
      "Only with my aunt and her llama.",
      "/notes",
      "/quit",
      "/NOTES",
      "/quit",
    ]
    expected = """
            Crime:      MARMALADE 58
            Place:      -
            Implement:  -
            Accomplice: LLAMA 50
            Twice:      -
            Doubted:    -
      The needle does not lie: MARMALADE 58, LLAMA 50.
      === FLED ===
            Crime:      MARMALADE 58
            Place:      -
            Implement:  -
            Accomplice: LLAMA 50
            Twice:      -
            Doubted:    -
      """
    expect beliefs_in(played(replies, seed: 3)) == expected
  })
}

test "plurals and listed words count toward three times" {
  with_game(() => {
    replies: List<Text> = [
      "Good for a turnip in the cellar.",
      "On a turnip, in the basement, with Gerald.",
      "Gerald has turnips.",
      "Gerald, a sock, the cellar.",
      "/notes",
      "/quit",
      "3",
      "/quit",
    ]
    expected = """
      PELL: TURNIP. That makes three times. Rehearsed, I think.
      PELL: BASEMENT. That makes three times. Rehearsed, I think.
            Crime:      ORANGE 72, MARMALADE 58
            Place:      -
            Implement:  -
            Accomplice: GERALD 58
            Twice:      GERALD
            Doubted:    TURNIP, BASEMENT
      The needle does not lie: ORANGE 72, GERALD 50, MARMALADE 58.
      P.S. I was not taken in by TURNIP, BASEMENT.
      === FLED ===
      """
    expect beliefs_in(played(replies, seed: 3)) == expected
  })
}

test "he believes a story that's backed up and not rehearsed" {
  with_game(() => {
    replies: List<Text> = [
      "Fine. Maureen gave me a tuba, in the shed.",
      "Only in the shed.",
      "Like a turnip.",
      "No.",
      "My uncle.",
      "Only with gravy.",
      "/notes",
      "No.",
      "No.",
      "No.",
      "No.",
      "The shed.",
      "The tuba.",
      "No.",
      "/notes",
      "/quit",
    ]
    expected = """
            Crime:      TURNIP 70, MARMALADE 58
            Place:      SHED 72
            Implement:  -
            Accomplice: MAUREEN 80, UNCLE 52
            Twice:      SHED
            Doubted:    -
      PELL: GRAVY. And nothing to say about it. Invented, I think.
      The needle does not lie: RIBBON 86, SHED 68, TUBA 68, MAUREEN 76, ORANGE 72.
      P.S. I was not taken in by GRAVY.
      === THE PERFECT CRIME ===
            Crime:      RIBBON 86, ORANGE 72, TURNIP 70
            Place:      SHED 80, ROOF 66
            Implement:  TUBA 72, TROWEL 60
            Accomplice: MAUREEN 84, UNCLE 56, PIGEON 52
            Twice:      SHED
            Doubted:    GRAVY
      """
    expect beliefs_in(played(replies, seed: 3)) == expected
  })
}

test "a doubted decoy loses the deed to the next suspect" {
  with_game(() => {
    expected = """
      PELL: TURNIP. That makes three times. Rehearsed, I think.
      PELL: BOAT. And nothing to say about it. Invented, I think.
      The needle does not lie: PRIZE 80, SHED 68, TUBA 68, MAUREEN 76, SPONGE 90.
      P.S. I was not taken in by TURNIP, BOAT.
      === THE PERFECT CRIME ===
            Crime:      PRIZE 92, SPONGE 90, FRIDAY 74
            Place:      SHED 72, ROOF 66
            Implement:  TUBA 72, TROWEL 60
            Accomplice: MAUREEN 84, PIGEON 52
            Twice:      PRIZE
            Doubted:    TURNIP, BOAT
      """
    expect beliefs_in(played(prize_turnip + ["/notes"], seed: 3)) == expected
  })
}

test "he drops a rehearsed story for the real details" {
  with_game(() => {
    story: List<Text> = ["Friday, a turnip, the shed, a tuba, Gerald."]
      + List.filled(11, "A turnip, the shed, a tuba, Gerald.")
    expected = """
      PELL: TURNIP, SHED, TUBA. That makes three times. Rehearsed, I think.
      PELL: GERALD. That makes three times. Rehearsed, I think.
      The needle does not lie: SPONGE 90, ROOF 66, TROWEL 60, PIGEON 52, FRIDAY 70.
      P.S. I was not taken in by TURNIP, SHED, TUBA, GERALD.
      === CAUGHT ===
      """
    expect beliefs_in(played(story + ["Only my sponge."], seed: 3)) == expected
  })
}

test "a doubted thing stays a suspect if its first reading jumped" {
  with_game(() => {
    replies: List<Text> = ["Maureen, the shed, a tuba.", "Maureen."] + List.filled(11, "No.")
    expected = """
      PELL: MAUREEN. And nothing to say about it. Invented, I think.
      PELL: TUBA. And nothing to say about it. Invented, I think.
      The needle does not lie: CAKE 100, SHED 68, TROWEL 60, MAUREEN 76, ICING 88.
      P.S. I was not taken in by TUBA.
      === CAUGHT ===
            Crime:      CAKE (pin), ICING 88, RIBBON 86
            Place:      SHED 68, ROOF 66
            Implement:  TROWEL 60
            Accomplice: MAUREEN 76, PIGEON 52
            Twice:      -
            Doubted:    MAUREEN, TUBA
      """
    expect beliefs_in(played(replies + ["/notes"], seed: 3)) == expected
  })
}

test "doubting the real implement and witness doesn't clear them" {
  with_game(() => {
    replies: List<Text> = [
      "The roof, the trowel, the pigeon, the cake.",
      "The cake, the pigeon, the trowel, the roof.",
      "The roof, the trowel, the pigeon, the cake.",
      "/notes",
      "/quit",
      "/quit",
    ]
    expected = """
      PELL: TROWEL, PIGEON. That makes three times. Rehearsed, I think.
            Crime:      CAKE (pin), ICING 88
            Place:      ROOF 104
            Implement:  TROWEL 60
            Accomplice: PIGEON 52
            Twice:      ROOF, CAKE
            Doubted:    TROWEL, PIGEON
      The needle does not lie: CAKE 100, ROOF 92, TROWEL 60, PIGEON 52, ICING 88.
      === FLED ===
      """
    expect beliefs_in(played(replies, seed: 3)) == expected
  })
}

test "a rehearsed story can't hide the real place" {
  with_game(() => {
    story: List<Text> = ["Friday, a turnip, the elevator, a tuba, Gerald."]
      + List.filled(11, "A turnip, the elevator, a tuba, Gerald.")
    expected = """
      PELL: TURNIP, LIFT, TUBA. That makes three times. Rehearsed, I think.
      PELL: GERALD. That makes three times. Rehearsed, I think.
      The needle does not lie: GATEAU 96, LIFT 66, PROTRACTOR 60, JANITOR 52, FRIDAY
      70.
      P.S. I was not taken in by TURNIP, TUBA, GERALD.
      === CAUGHT ===
      """
    expect beliefs_in(played(story + ["Only my gâteau."], seed: 4)) == expected
  })
}

test "if his doubts leave no suspect, he finds that you did something" {
  with_game(() => {
    both = "The weather, a sock, a turnip."
    replies: List<Text> = [
      "/think the cake",
      both,
      "The weather, a sock.",
      "The weather, a turnip.",
      both,
    ]
    expected = """
      It is my finding that the subject did something, acting alone.

      I recommend a second, longer interview.

      P.S. I was not taken in by SOCK, TURNIP, WEATHER.

      === FLED ===
      """
    expect played(replies + ["/quit", "/quit"], seed: 1).contains(expected)
  })
}
