import ./transcript { Question, Reading }

const truth = Afternoon { hideout: :roof, cutlery: :ruler, witness: :pigeon, blunder: :hid_swan }

// The lines after an interview in which just these things jumped.
fn after_jumps_at(things: [Str], has_fled: Bool = false) -> List<Text> {
  so_far = things.map(thing => Exchange {
    question: Question { purpose: :routine, text: "", stressed: [thing] },
    asked: [Reading { thing, level: 50 }],
    answer: "",
    mentions: [],
    said: [],
  })

  report_and_verdict(so_far, truth, has_fled)
}

fn title(things: Str) -> Text? {
  after_jumps_at(things.words().list()).last_where(line => line.starts_with("==="))
}

test title {
  "cake roof"               => "=== CAUGHT ==="
  "cake ruler"              => "=== CAUGHT ==="
  "cake pigeon"             => "=== CAUGHT ==="
  "sponge pigeon"           => "=== CAUGHT ==="
  "cake lift trowel intern" => "=== NOT PROVEN ==="
  "turnip pigeon"           => "=== GOT AWAY WITH IT ==="
  "turnip sponge pigeon"    => "=== GOT AWAY WITH IT ==="
  "turnip lift"             => "=== THE PERFECT CRIME ==="
}

test "each line of the score says whether he knows that fact" {
  (thing, fact) = each(
    ("cake", "You ate the cake"),
    ("roof", "on the roof"),
    ("ruler", "with a ruler"),
    ("pigeon", "while a pigeon watched"),
  )

  for line in after_jumps_at([thing], has_fled: each(false, true)).last_items(4) {
    expect line.ends_with(if line.contains(fact) { "HE KNOWS" } else { "he missed it" })
  }
}
