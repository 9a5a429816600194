import ./doubts_model { doubted_by_model }
import ./memories { Afternoon }
import ./players { Answers, sat_through }
import ./samples { exchange }

// He stresses some words, and you name some things, or leave. The needle lies still.
fn turn(stressed: Str, named: Str?) -> Exchange {
  said = (named else "").words().map(thing => (thing, 0))
  Exchange { ..exchange(stressed, said: said), answer: named }
}

const twice: List<Exchange> = [turn("tea", "turnip shed"), turn("jam", "shed turnip")]

test "a third time is rehearsed, and he names the things as you first dragged them in" {
  expect objection(twice) is none
  expect objection(twice + [turn("fern", "shed llama turnip")])
    == "TURNIP, SHED. That makes three times. Rehearsed, I think."
}

test "naming what he stressed isn't dragging it in, and an answer counts once" {
  expect objection(twice + [turn(each("shed", "roof shed"), "shed llama")]) is none
  expect objection([turn("tea", "shed shed"), turn("jam", "shed shed")]) is none
}

test "a thing of yours is invented if you name no other when he asks about it" {
  thing = each("llama", "jam")  // He has a card for jam.
  expect objection([turn("tea", thing), turn(thing, each("", thing))])
    == "{thing.upper_ascii()}. And nothing to say about it. Invented, I think."
}

test "it isn't invented if you back it up or leave, in a line-up, or if he brought it up" {
  reply = each(turn("llama", "tea"), turn("llama", none), turn("llama pigeon", ""), turn("jam", ""))
  expect objection([turn("tea", "llama"), reply]) is none
}

test "a doubt lasts, and he voices it only once" {
  rehearsed = twice + [turn("fern", "shed")]
  invented = [turn("tea", "shed"), turn("shed", ""), turn("jam", "shed")]
  so_far = each(rehearsed, invented) + [each(turn("shed", ""), turn("toast", "shed"))]
  expect objection(so_far) is none and Doubts.new(so_far).things() == ["shed"]
}

test "his doubts agree with a plain model, after every answer" (
  truth: Afternoon,
  answers: Answers,
) {
  whole = sat_through(truth, answers).transcript
  for count in 1..=whole.size {
    doubted = doubted_by_model(whole[..count])
    expect Doubts.new(whole[..count]).things() == doubted

    fresh = doubted.filter(thing => not doubted_by_model(whole[..count - 1]).has(thing))
    expect (objection(whole[..count]) else "").cut('.').0 == fresh.join(", ").upper_ascii()
  }
}
