import ./cards { Card }
import ./doubts_model { doubted_by_model, drags_by_model }
import ./memories { Afternoon }
import ./players { Answers, sat_through }
import ./transcript { Reading }

// Every thing of these kinds that he suspects, with the best first. This is written from the
// owner's words, and shares nothing with theory.stet.
fn modelled_row(so_far: [Exchange], kinds: [Kind]) -> List<Suspect> {
  readings = so_far.flat_map(exchange => exchange.asked + exchange.said)
  doubted = doubted_by_model(so_far)
  glossary = Glossary.new(so_far)
  var scored = List<Suspect>()
  for at, jump in readings {
    kind = glossary.sense(jump.thing).kind
    if jump.level < 30 or not kinds.has(kind) { continue }
    var suspicion = jump.level
    if kind == :object and Card.all.all(card => card.name != jump.thing) { suspicion += 10 }
    if not doubted.has(jump.thing) {
      suspicion += 4 * (readings.count(each => each.thing == jump.thing and each.level >= 30) - 1)
    } else if readings[..at].any(each => each.thing == jump.thing) {
      continue
    }

    scored.push(Suspect { jump, suspicion })
  }

  var row = List<Suspect>()
  while scored.max_by(each => (each.jump.level == 100, each.suspicion)) is some(best) {
    row.push(best)
    scored = scored.filter(each => each.jump.thing != best.jump.thing)
  }

  row
}

test "the page agrees with a plain model, after every answer" (truth: Afternoon, answers: Answers) {
  whole = sat_through(truth, answers).transcript
  for count in 0..=whole.size {
    so_far = whole[..count]
    drags = drags_by_model(so_far)
    expect page(so_far) == Page {
      crime: modelled_row(so_far, [:object, :stray]).first_items(3),
      place: modelled_row(so_far, [:place]).first_items(3),
      tool: modelled_row(so_far, [:tool]).first_items(3),
      accomplice: modelled_row(so_far, [:person]).first_items(3),
      twice: Set.of(drags).keys().filter(thing => drags.count(other => other == thing) == 2),
      doubted: doubted_by_model(so_far),
    }
  }
}

test "a row gives each thing once, with its suspicion or the pin" {
  jumps = [Reading { thing: "cake", level: 100 }, Reading { thing: "turnip", level: 92 }]
  row = jumps.map(jump => Suspect { jump, suspicion: 102 })
  expect with_suspicion(row) == "CAKE (pin), TURNIP 102"
  expect leading(row + row, [:object], Glossary.new([])) == row
}
