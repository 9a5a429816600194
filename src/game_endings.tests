// Whole games that end in his report and a verdict.
import server/scenarios
import ./main { beliefs_in, played, prize_turnip, unwrapped, with_game }
import ./memories { Afternoon }

with scenarios

test "a full interview ends in a report and a verdict" {
  with_game(() => {
    output = played(List.filled(13, "No."))
    expect output.contains("It is my finding that the subject ate the CAKE")
    expect output.contains("=== CAUGHT ===") and output.count("HE KNOWS") == 4
  })
}

test "you're told, and judged on, the afternoon that's on your mind" (seed: Int) {
  with_game(() => {
    truth = Afternoon.from_seed(seed)
    output = unwrapped(played(List.filled(13, "No."), seed))
    facts = [truth.hideout.account, truth.cutlery.account, truth.witness.account]
    expect output.contains("All of it. You ate it {facts.join(", ")}.")
    expect output.contains("cake HE KNOWS {facts.join(" HE KNOWS ")}. HE KNOWS")
  })
}

test "if you flee, he writes up what he has seen" {
  with_game(() => {
    output = played(each(["Yes."], ["Yes.", "/quit"]))
    expect output.contains("MARMALADE 58.") and output.contains("=== FLED ===")
  })
}

test "if the needle never jumped, he has no finding and there's nothing to explain" {
  with_game(() => {
    expected = """
      The needle never jumped. Either the subject is innocent or it was not plugged
      in.

      === FLED ===
      """
    output = played(["/help", "/quit", "1", "/quit"], seed: 2)
    expect output.contains(expected) and output.count("he missed it") == 4
    expect output.contains("--- Question 1 ---\nNothing in it led to the cake, at the time.\n")
  })
}

test "leaving at the last question is still fleeing" {
  with_game(() => {
    expect played(List.filled(12, "No.")).contains("=== FLED ===")
  })
}

test "the cake with no true detail is not proven" {
  with_game(() => {
    noes: List<Text> = List.filled(6, "No.")
    story = "I was in the shed with Gerald and a trombone. And a turnip."
    expected = """
      The needle does not lie: CAKE 100, SHED 92, TROMBONE 92, GERALD 92, ICING 88.
      P.S. I was not taken in by TURNIP.
      === NOT PROVEN ===
      """
    output = played(noes + [story] + noes + ["/quit"], seed: 3)
    expect beliefs_in(output).ends_with(expected) and output.count("HE KNOWS") == 1
    expect unwrapped(output).contains(
      "=== NOT PROVEN === He has the cake, but the rest is so plainly nonsense that Personnel "
        + "throws the case out. Nobody leaves you alone with a biscuit again. "
        + "You ate the cake HE KNOWS"
    )
  })
}

test "you get away with it if he has the details but not the cake" {
  with_game(() => {
    start: List<Text> = ["Yes.", "A turnip.", "Marmalade in a sock.", "No.", "No."]
    decoys: List<Text> = ["A hat.", "A banana, a pie.", "An egg.", "A boat."]
    expected = """
      The needle does not lie: EGG 78, ROOF 66, TROWEL 60, PIGEON 52, RIBBON 86.
      P.S. I was not taken in by SOCK.
      === GOT AWAY WITH IT ===
      """
    output = played(start + decoys + List.filled(4, "No.") + ["/quit"], seed: 3)
    expect beliefs_in(output).ends_with(expected) and output.count("HE KNOWS") == 3
    expect unwrapped(output).contains(
      "=== GOT AWAY WITH IT === The cake is never mentioned. But some of it was true, and for "
        + "years Mr Pell will wake at night with the feeling that he was close. "
        + "You ate the cake he missed it"
    )
  })
}

test "the cake as his motive doesn't spoil the perfect crime, and the ending owns up to it" {
  with_game(() => {
    output = unwrapped(played(prize_turnip, seed: 3))
    expect output.contains("The motive, as so often, was the SPONGE.")
    expect output.contains(
      "=== THE PERFECT CRIME === Mr Pell had the cake under his nose, and took it for the motive. "
        + "He is promoted, and you are asked to judge next year's cakes. "
        + "You ate the cake he missed it"
    )
  })
}

test "the cake as his motive doesn't get you caught, and the ending owns up to it" {
  with_game(() => {
    start: List<Text> =
      ["Frosting.", "Frosting on a turnip.", "Like a carpet."] + List.filled(4, "No.")
    end: List<Text> = ["Frosting.", "A sock.", "No.", "No.", "No.", "Only my gâteau."]
    output = unwrapped(played(start + end, seed: 4))
    expect output.contains("The motive, as so often, was the GATEAU.")
    expect output.contains(
      "=== GOT AWAY WITH IT === Mr Pell had the cake under his nose, and took it for the motive. "
        + "For years he will wake at night with the feeling that he was close. You ate the cake he "
        + "missed it in the lift, between floors HE KNOWS"
    )
  })
}

test "a word for the cake that's only in his quotation doesn't change the ending" {
  with_game(() => {
    last = "A sponge, a turnip, frosting, the shed, a tuba, Maureen."
    decoys: List<Text> = ["Maureen, the shed, a tuba, frosting.", "A turnip.", "A sock."]
    output = unwrapped(played(decoys + List.filled(9, "No.") + [last], seed: 3))
    expect output.contains("own words: \"{last}\"")
    expect output.contains("=== THE PERFECT CRIME === Not a word of it is true.")
  })
}

test "whatever is typed, there's a report that's safe to print" (replies: List<Text>) {
  with_game(() => {
    output = played(replies)
    expect output.contains("=== CONFIDENTIAL REPORT")
    expect not output.char_list().any(c => c != '\n' and c.is_unsafe_to_print())
  })
}
