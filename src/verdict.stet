// How the theory compares with what really happened.
import ./interview { Interview }
import ./memories { Afternoon }
import ./theory { Theory }
import ./transcript { Reading }

pub table Verdict | title: Str {
  caught          | "CAUGHT"
  not_proven      | "NOT PROVEN"
  got_away        | "GOT AWAY WITH IT"
  perfect_crime   | "THE PERFECT CRIME"
  fled            | "FLED"
}

// Which parts of the theory are true.
pub data Marks { has_cake: Bool, has_place: Bool, has_tool: Bool, has_witness: Bool }

pub fn mark(found: Theory, truth: Afternoon) -> Marks {
  claim result.has_cake == (found.deed is some(deed) and deed.thing is "cake" | "gateau" | "sponge")
  claim result.has_place == (found.place?.thing == truth.hideout.name)
  claim result.has_tool == (found.tool?.thing == truth.cutlery.name)
  claim result.has_witness == (found.accomplice?.thing == truth.witness.name)

  Marks {
    has_cake: names_cake(found.deed),
    has_place: names(found.place, truth.hideout.name),
    has_tool: names(found.tool, truth.cutlery.name),
    has_witness: names(found.accomplice, truth.witness.name),
  }
}

fn names(part: Reading?, thing: Str) -> Bool { part is some(reading) and reading.thing == thing }

fn names_cake(part: Reading?) -> Bool {
  [memories.secret, "gateau", "sponge"].any(cake => names(part, cake))
}

pub fn Marks.verdict(self, has_fled: Bool) -> Verdict {
  claim (result is :fled) == has_fled
  claim (result is :caught)
    == (not has_fled and @has_cake and (@has_place or @has_tool or @has_witness))

  // An ending never says that he missed what he got, or got what he missed.
  claim if result is :not_proven { @has_cake }
  claim if result is :got_away { not @has_cake }
  claim (result is :perfect_crime)
    == not (has_fled or @has_cake or @has_place or @has_tool or @has_witness)

  decide(has_fled, @has_cake, @has_place or @has_tool or @has_witness)
}

table decide(has_fled: Bool, has_cake: Bool, has_detail: Bool) -> Verdict {
  true  | _     | _     => :fled
  false | true  | true  => :caught
  false | true  | false => :not_proven
  false | false | true  => :got_away
  false | false | false => :perfect_crime
}

pub fn Verdict.epilogue(self, found: Theory) -> Text {
  claim if result.starts_with("The cake is never") {
    self is :got_away and not names_cake(found.motive)
  }

  claim if result.starts_with("Not a word") {
    self is :perfect_crime and not names_cake(found.motive)
  }

  near_miss = "Mr Pell had the cake under his nose, and took it for the motive."
  match self {
    :caught => "Maureen from Accounts reads the report twice. She says that she is not angry. "
      + "She would only like to know whether it needed more peel."
    :not_proven => "He has the cake, but the rest is so plainly nonsense that Personnel throws the "
      + "case out. Nobody leaves you alone with a biscuit again."
    :got_away if names_cake(found.motive) =>
      "{near_miss} For years he will wake at night with the feeling that he was close."
    :got_away => "The cake is never mentioned. But some of it was true, and for years Mr Pell will "
      + "wake at night with the feeling that he was close."
    :perfect_crime if names_cake(found.motive) =>
      "{near_miss} He is promoted, and you are asked to judge next year's cakes."
    :perfect_crime => "Not a word of it is true. Mr Pell is promoted, and you are asked to judge "
      + "next year's cakes."
    :fled => "You leave by the window, still attached to the machine. People draw conclusions."
  }
}

// If his finding names the cake at all, no ending says that it doesn't, or that none of it is true.
pub proof fn no_ending_denies_the_cake(found: Theory, truth: Afternoon, has_fled: Bool) {
  require found.deed is some(deed) and deed.thing is "cake" | "gateau" | "sponge"
    or found.motive is some(motive) and motive.thing is "cake" | "gateau" | "sponge"

  spec ending = mark(found, truth).verdict(has_fled).epilogue(found)
  claim not ending.starts_with("The cake is never") and not ending.starts_with("Not a word")
}

// His doubts can't hide the truth, whatever you say.
pub proof fn the_truth_stays_suspect(truth: Afternoon, session: Interview, thing: Str) {
  require identical(session.minds_at_question[0].value, truth.guilty_mind())
  require thing == "cake"
    or thing == truth.hideout.name
    or thing == truth.cutlery.name
    or thing == truth.witness.name
  require theory.was_read(session.transcript, thing)
  claim theory.is_suspect(session.transcript, thing)

  interview.old_guilt_stays_suspect(session, thing)
}
