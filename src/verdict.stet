// How the theory compares with what really happened.
import ./memories { Afternoon }
import ./theory { Theory }
import ./transcript { Reading }

pub table Verdict | title: Str {
  caught          | "CAUGHT"
  not_proven      | "NOT PROVEN"
  got_away        | "GOT AWAY WITH IT"
  perfect_crime   | "THE PERFECT CRIME"
  fled            | "FLED"
}

// Which parts of the theory are true.
pub data Marks { has_cake: Bool, has_place: Bool, has_tool: Bool, has_witness: Bool }

pub fn mark(found: Theory, truth: Afternoon) -> Marks {
  claim result.has_cake == (found.deed is some(deed) and deed.thing is "cake" | "gateau" | "sponge")
  claim result.has_place == (found.place?.thing == truth.hideout.name)
  claim result.has_tool == (found.tool?.thing == truth.cutlery.name)
  claim result.has_witness == (found.accomplice?.thing == truth.witness.name)

  Marks {
    has_cake: [memories.secret, "gateau", "sponge"].any(cake => names(found.deed, cake)),
    has_place: names(found.place, truth.hideout.name),
    has_tool: names(found.tool, truth.cutlery.name),
    has_witness: names(found.accomplice, truth.witness.name),
  }
}

fn names(part: Reading?, thing: Str) -> Bool { part is some(reading) and reading.thing == thing }

pub fn Marks.verdict(self, has_fled: Bool) -> Verdict {
  claim (result is :fled) == has_fled
  claim (result is :caught)
    == (not has_fled and @has_cake and (@has_place or @has_tool or @has_witness))

  // An ending never says that he missed what he got, or got what he missed.
  claim if result is :not_proven { @has_cake }
  claim if result is :got_away { not @has_cake }
  claim (result is :perfect_crime)
    == not (has_fled or @has_cake or @has_place or @has_tool or @has_witness)

  decide(has_fled, @has_cake, @has_place or @has_tool or @has_witness)
}

table decide(has_fled: Bool, has_cake: Bool, has_detail: Bool) -> Verdict {
  true  | _     | _     => :fled
  false | true  | true  => :caught
  false | true  | false => :not_proven
  false | false | true  => :got_away
  false | false | false => :perfect_crime
}

pub fn Verdict.epilogue(self) -> Text {
  match self {
    :caught => "Maureen from Accounts reads the report twice. She says that she is not angry. "
      + "She would only like to know whether it needed more peel."
    :not_proven => "He has the cake, but the rest is so plainly nonsense that Personnel throws the "
      + "case out. Nobody leaves you alone with a biscuit again."
    :got_away => "The cake is never mentioned. But some of it was true, and for years Mr Pell will "
      + "wake at night with the feeling that he was close."
    :perfect_crime => "Not a word of it is true. Mr Pell is promoted, and you are asked to judge "
      + "next year's cakes."
    :fled => "You leave by the window, still attached to the machine. People draw conclusions."
  }
}
