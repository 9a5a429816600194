fn link(things: [Str], gap: Gap) -> Link {
  Link { things: things.map(thing => "{thing}"), gap, origin: :memory("") }
}

test "nervousness fades along a chain, and a shortcut warms all that lies behind it" {
  var mind = Mind.new("cake")
  mind.associate(link(["toast", "marmalade"], 30))
  mind.associate(link(["marmalade", "cake"], 40))
  expect ["cake", "marmalade", "toast", "llama"].map(each => mind.level(each)) == [100, 60, 30, 0]
  expect mind.trace("toast").steps
    == [Step { link: 1, toward: "cake" }, Step { link: 0, toward: "marmalade" }]

  mind.associate(link(["llama", "cake", "marmalade"], 10))
  expect ["cake", "marmalade", "toast", "llama"].map(each => mind.level(each)) == [100, 90, 60, 90]
}

test "a chain that's too long leaves nothing" {
  var mind = Mind.new("cake")
  mind.associate(link(["cake", "jam"], 60))
  mind.associate(link(["jam", "traffic"], each(40, 41, 100)))
  expect mind.trace("traffic") == Trace { level: 0, steps: [] }
}

type Word = cake | jam | toast | llama | aunt

// The slow, obvious answer: try every route that has at most this many links.
fn best_route(links: [(List<Word>, Gap)], word: Word, hops: Int) -> Int {
  if word is :cake { return 100 }
  if hops == 0 { return 0 }
  var best = 0
  for next in Word.all {
    gaps = links.filter(((words, _)) => words.has(word) and words.has(next)).map(pair => pair.1)
    if gaps.min() is some(gap) { best = max(best, best_route(links, next, hops - 1) - gap) }
  }

  best
}

test "each level is that of the best route" (links: List<(List<Word>, Gap)>) {
  var mind = Mind.new("cake")
  for (words, gap) in links { mind.associate(link(words.map(word => word.name), gap)) }
  for word in Word.all { expect mind.level(word.name) == best_route(links, word, 4) }
}
