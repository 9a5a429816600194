import ./words

test "every memory leads back to the cake, unless it hangs on another blunder" (
  afternoon: Afternoon,
) {
  guilty = afternoon.guilty_mind()
  calm = guilty.links.flat_map(link => link.things).filter(thing => guilty.level(thing) == 0)
  spare = ["butter", "spain", "coins", "mouse", "crumbs", "pony", "ribbon", "tea", "sugar"]
  expect calm.all(thing => spare.any(word => word == thing))
  expect guilty.level("marmalade") == 58 and guilty.level("weather") == 0
}

test "only the true details are on your mind" (afternoon: Afternoon) {
  guilty = afternoon.guilty_mind()
  expect Hideout.all.filter(each => guilty.level(each.name) > 0) == [afternoon.hideout]
  expect Cutlery.all.filter(each => guilty.level(each.name) > 0) == [afternoon.cutlery]
  expect Witness.all.filter(each => guilty.level(each.name) > 0) == [afternoon.witness]
}

test "seeds reach every afternoon" {
  var seen = Set<Afternoon>()
  for seed in 0..2000 { seen.add(Afternoon.from_seed(seed)) }
  expect seen.size == 4 * 4 * 4 * 3
}

test "each remembered thing can be mentioned, even in the plural" (afternoon: Afternoon) {
  for thing in afternoon.guilty_mind().links.flat_map(link => link.things) {
    plural = if thing.ends_with("s") { thing } else { "{thing}s" }
    for answer in [thing, plural] {
      expect words.mentions_in(answer, Set()).map(mention => mention.thing) == [thing]
    }
  }
}
