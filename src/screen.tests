import ./mind { Link }
import ./samples { after, on_the_roof }

fn dial(level: Int) -> Text {
  gauge(Reading { thing: "jam", level }).trim_prefix("      JAM").trim()
}

test dial {
  0   => "[/....................]   0  lies still"
  1   => "[/....................]   1  twitches"
  29  => "[=====/...............]  29  twitches"
  30  => "[======/..............]  30  JUMPS"
  79  => "[===============/.....]  79  JUMPS"
  80  => "[================/....]  80  LEAPS"
  99  => "[===================/.]  99  LEAPS"
  100 => "[====================/] 100  HITS THE PIN"
}

test "/mind lists just what would jump, with the worst first" {
  var guilty = Mind.new("cake")
  for (thing, gap) in [("tea", 71), ("jam", 70), ("icing", 12)] {
    guilty.associate(Link { things: [thing, "cake"], gap, origin: :memory("") })
  }

  expect nerves(guilty) == ["      (Try not to think about CAKE 100, ICING 88, JAM 30.)"]
}

fn aside_after(answers: [Str]) -> Text? {
  session = after(answers, on_the_roof.guilty_mind())
  last = try asking(session, try session.question()).last()
  last.trim()
}

test "a question brings to mind the first link from the word that read highest" {
  expect aside_after(["No.", "My llama."]) == "(Your answer to question 2 tied LLAMA to MARMALADE.)"
  expect aside_after(["No.", "No."]) == "(Toast is where marmalade is supposed to go.)"
  expect aside_after(List.filled(10, "No.")) == "(You ate it on the roof, in light drizzle.)"
  expect aside_after(["Cake."]) == "(Oh no.)"
}

test "a later question brings your thought to mind" {
  var session = after(["No."], Afternoon.from_seed(3).guilty_mind())
  _ = session.think("a turnip")
  session.answer("A turnip.")
  question = session.question() else panic("there's a third question")
  expect asking(session, question).last()
    == "      (Your thought at question 2 tied TURNIP to MARMALADE.)"
}
