// What the examiner has made of things so far. This comes from the transcript alone.
import unicode
import ./doubts { Doubts }
import ./lexicon { Kind }
import ./theory { Suspect }
import ./transcript { Exchange, Glossary, list_in_capitals, pin_level }

const suspects_in_a_row = 3

pub data Page {
  crime: List<Suspect>,  // what could be the deed or the motive
  place: List<Suspect>,
  tool: List<Suspect>,
  accomplice: List<Suspect>,
  twice: List<Text>,
  doubted: List<Text>,
}

pub fn page(so_far: [Exchange]) -> Page uses nothing {
  // Its leading suspects are exactly his theory.
  spec found = theory.form_theory(so_far)
  claim result.crime.get(0)?.jump == found.deed and result.crime.get(1)?.jump == found.motive
  claim result.place.get(0)?.jump == found.place and result.tool.get(0)?.jump == found.tool
  claim result.accomplice.get(0)?.jump == found.accomplice

  glossary = Glossary.new(so_far)
  ranked = theory.ranked_suspects(so_far, glossary)
  doubts = Doubts.new(so_far)
  Page {
    crime: leading(ranked, [:object, :stray], glossary),
    place: leading(ranked, [:place], glossary),
    tool: leading(ranked, [:tool], glossary),
    accomplice: leading(ranked, [:person], glossary),
    twice: doubts.dragged_in_twice(),
    doubted: doubts.things(),
  }
}

// The first few different things of these kinds, each at its highest suspicion.
fn leading(ranked: [Suspect], kinds: [Kind], glossary: Glossary) -> List<Suspect> {
  spec first = ranked.first_where(each => kinds.has(glossary.sense(each.jump.thing).kind))
  spec second = ranked.first_where(each => {
    kinds.has(glossary.sense(each.jump.thing).kind) and each.jump.thing != first?.jump.thing
  })

  claim result.get(0) == first and result.get(1) == second

  var row = List<Suspect>()
  while row.size < suspects_in_a_row {
    invariant row.size < 1 or row[0] == first
    invariant row.size < 2 or row[1] == second

    next = ranked.first_where(suspect => {
      thing = suspect.jump.thing
      kinds.has(glossary.sense(thing).kind) and row.all(listed => listed.jump.thing != thing)
    }) else break

    row.push(next)
  }

  row
}

// Each row's heading and its entries, which may be empty.
pub fn Page.rows(self) -> List<(Text, Text)> {
  [
    ("Crime:", with_suspicion(@crime)),
    ("Place:", with_suspicion(@place)),
    ("Implement:", with_suspicion(@tool)),
    ("Accomplice:", with_suspicion(@accomplice)),
    ("Twice:", list_in_capitals(@twice)),
    ("Doubted:", list_in_capitals(@doubted)),
  ]
}

fn with_suspicion(row: [Suspect]) -> Text {
  entries = row.map(suspect => {
    word = unicode.upper(suspect.jump.thing)
    if suspect.jump.level == pin_level { "{word} (pin)" } else { "{word} {suspect.suspicion}" }
  })

  entries.join(", ")
}
