import ./words

test "an adjective with an s is a thing, and so is small talk with a second s" {
  for stem in adjectives.keys() + fillers.keys().filter(word => word.ends_with("s")) {
    word = "{stem}s"
    found = words.mentions_in(word, Set()).map(mention => mention.thing)
    expect found == [word] or fillers.has(word)
  }
}

test "each word that the game knows is a thing of its own" {
  for word in senses.keys() {
    expect words.mentions_in(word, Set()).map(mention => mention.thing) == [word]
  }
}
