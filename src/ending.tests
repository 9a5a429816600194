import ./samples { exchange, on_the_roof }

// The lines after an interview in which just these things jumped.
fn after_jumps_at(things: [Str], has_fled: Bool = false) -> List<Text> {
  report_and_verdict(things.map(thing => exchange(thing, 50)), on_the_roof, has_fled)
}

fn title(things: Str) -> Text? {
  after_jumps_at(things.words().list()).last_where(line => line.starts_with("==="))
}

test title {
  "cake roof"               => "=== CAUGHT ==="
  "cake ruler"              => "=== CAUGHT ==="
  "cake pigeon"             => "=== CAUGHT ==="
  "sponge pigeon"           => "=== CAUGHT ==="
  "cake lift trowel intern" => "=== NOT PROVEN ==="
  "turnip pigeon"           => "=== GOT AWAY WITH IT ==="
  "turnip sponge pigeon"    => "=== GOT AWAY WITH IT ==="
  "turnip lift"             => "=== THE PERFECT CRIME ==="
}

test "each line of the score says whether he knows that fact" {
  (thing, fact) = each(
    ("cake", "You ate the cake"),
    ("roof", "on the roof"),
    ("ruler", "with a ruler"),
    ("pigeon", "while a pigeon watched"),
  )

  for line in after_jumps_at([thing], has_fled: each(false, true)).last_items(4) {
    expect line.ends_with(if line.contains(fact) { "HE KNOWS" } else { "he missed it" })
  }
}

// The text from the end of one phrase to the start of another, unwrapped.
fn between(lines: [Text], start: Str, end: Str) -> Text {
  text = lines.join(" ").words().list().join(" ")
  (_, some(rest)) = text.cut_text(start) else panic("the start is printed")
  (inner, some(_)) = rest.cut_text(end) else panic("the end is printed")
  inner.trim()
}

test "an ending never denies what his finding says" {
  loot = ["turnip", "cake", "gateau", "sponge", "cheesecake"]
  things = [each(loot), each(loot), each(loot), each("roof", "lift"), each("ruler", "tuba")]
  lines = after_jumps_at(things + [each("pigeon", "gerald")])
  finding = between(lines, "It is my finding", "The needle does not lie")
  ending = between(lines, "be paid.", "You ate the cake")

  cakes = ["the CAKE", "the GATEAU", "the SPONGE"]
  names_cake = cakes.any(cake => finding.contains(cake))
  has_detail = ["ROOF", "RULER", "PIGEON"].any(detail => finding.contains(detail))
  says_eaten = cakes.any(cake => finding.contains("ate {cake}"))
  is_motive = cakes.any(cake => finding.ends_with("The motive, as so often, was {cake}."))
  for (remark, is_true) in [
    ("The cake is never mentioned", not names_cake),
    ("Not a word of it is true", not names_cake and not has_detail),
    ("some of it was true", has_detail),
    ("he was close", has_detail),
    ("He has the cake", says_eaten),
    ("the rest is so plainly nonsense", not has_detail),
    ("took it for the motive", is_motive and not says_eaten),
  ] {
    expect is_true or not ending.contains(remark)
  }
}

fn opening_words(things: Str) -> Text {
  lines = after_jumps_at(things.words().list())
  between(lines, "{title(things) else panic("there's a verdict")}", ".")
}

// He takes the first object for the deed, and the second for the motive.
test opening_words {
  "turnip sponge"      => "Mr Pell had the cake under his nose, and took it for the motive"
  "turnip gateau roof" => "Mr Pell had the cake under his nose, and took it for the motive"
  "turnip sock sponge" => "Not a word of it is true"
  "turnip icing roof"  => "The cake is never mentioned"
  "gateau sponge roof" => "Maureen from Accounts reads the report twice"
}
