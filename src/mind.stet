// A web of associations around one secret.
//
// The secret reads 100 on the needle. Nervousness flows out from it along links, and loses each
// link's gap on the way. A thing reads whatever its strongest chain has left.

// The dial is made so that the secret just hits its pin, so `transcript.pin_level` is the same.
pub const secret_level = 100

pub type Level = Int where 0 <= it <= secret_level
pub type Gap = Int where 1 <= it <= secret_level

// Why some things are linked: a memory that you came in with, or what you said or only thought at a
// question.
pub type Origin = memory(Text) | answer(Size) | thought(Size)

// Ties each of its things to each of the others.
pub data Link { things: List<Text>, gap: Gap, origin: Origin }

pub fn Link.is_thought(self) -> Bool { @origin is :thought(_) }

// One move toward the secret, along the link at this position in the mind.
pub data Step { link: Size, toward: Text }

// How nervous a thing makes you, and why. The first step reaches the secret, and the last one
// leaves the thing.
pub data Trace { level: Level, steps: List<Step> }

// The things that a link warms share one trace, since a long answer may link thousands of them to
// one very long word.
type Traces = Map<Text, Frozen<Trace>>

// These steps lead from the thing to the secret along real links, whose gaps leave just this level.
pub spec fn is_chain(links: [Link], secret: Str, thing: Str, level: Int, steps: [Step]) -> Bool {
  step = steps.last() else return thing == secret and level == 100
  link = links.get(step.link) else return false
  link.things.has(thing)
    and link.things.has(step.toward)
    and is_chain(links, secret, step.toward, level + link.gap, steps[..steps.size - 1])
}

// Any answer or thought that made one of these links was at one of the first `count` questions.
pub spec fn predate(links: [Link], count: Int) -> Bool {
  every link in links {
    if link.origin is :answer(at) | :thought(at) { at < count }
  }
}

pub type Mind {
  pub readonly secret: Text,
  pub readonly links: List<Link>,
  traces: Traces,  // A thing that isn't here reads 0.
}
  claim are_chains(@links, @secret, @traces)
  claim level_in(@traces, @secret) == 100
  claim every link in @links { is_settled(@traces, link) }

pub fn Mind.new(secret: Str) -> Mind {
  claim result.secret == secret and result.links.is_empty()

  var traces: Traces = Map()
  traces[secret] = Frozen.of(Trace { level: secret_level, steps: [] })
  Mind { secret, links: [], traces }
}

pub fn Mind.level(self, thing: Str) -> Level { level_in(@traces, thing) }

pub fn Mind.trace(self, thing: Str) -> Trace {
  claim result.level == @level(thing)
  claim result.level == 0 or is_chain(@links, @secret, thing, result.level, result.steps)
  claim every step in result.steps { step.link < @links.size }

  spec found = @traces.get(thing)
  prove if found is some(trace) {
    every step in trace.steps { step.link < @links.size }
  } by {
    if found is some(trace) {
      steps_are_real(@links, @secret, thing, trace.level, trace.steps)
    }
  }

  @traces.get(thing)?.value else Trace { level: 0, steps: [] }
}

pub fn Mind.associate(edit self, take link: Link) {
  claim never panics
  claim terminates
  claim @links == old @links + [old link] and @secret == old @secret

  // Each thing in the link ends up nearly as nervous as any other.
  claim every a in old link.things {
    every b in old link.things { @level(a) >= @level(b) - old link.gap }
  }

  spec before = @links
  @links.push(link)
  prove every thing, trace in @traces {
    is_chain(@links, @secret, thing, trace.level, trace.steps)
  } by {
    chain_survives(before, @links, @secret, thing, trace.level, trace.steps)
  }

  while @links.find_where(each => has_more_to_spread(@traces, each)) is some(at) {
    decreases calm_left(@traces, @links)

    spec calmer = @traces
    spread(edit @traces, @links, at, @secret)
    proof warming_uses_up_calm(calmer, @traces, @links, at)
  }
}

// The mind that you'd have if this link had always tied these things.
pub fn Mind.relinked(self, at: Size, take things: List<Text>) -> Mind {
  require at < @links.size
  claim result.secret == @secret and result.links.size == @links.size
  claim every other, link in @links {
    result.links[other] == if other == at { Link { ..link, things: old things } } else { link }
  }

  var links = copy @links, mind = Mind.new(@secret)
  links[at].things = things
  for link in links { mind.associate(link) }

  mind
}

fn level_in(traces: Traces, thing: Str) -> Level { traces.get(thing)?.level else 0 }

fn has_more_to_spread(traces: Traces, link: Link) -> Bool {
  claim result == not is_settled(traces, link)

  source = link.things.max_by(thing => level_in(traces, thing)) else return false
  offered = level_in(traces, source) - link.gap
  link.things.any(thing => level_in(traces, thing) < offered)
}

// Passes the nervousness of a link's most nervous thing to the others.
fn spread(edit traces: Traces, links: [Link], at: Size, secret: Str) {
  require at < links.size
  proved require are_chains(links, secret, traces) and level_in(traces, secret) == 100
  claim are_chains(links, secret, traces) and level_in(traces, secret) == 100
  claim every thing: Text { level_in(traces, thing) >= level_in(old traces, thing) }
  claim is_settled(old traces, links[at])
    or any thing in links[at].things { level_in(traces, thing) > level_in(old traces, thing) }

  link = links[at]
  source = link.things.max_by(thing => level_in(traces, thing)) else return
  nearest = traces.get(source) else return
  level = Level.of(nearest.level - link.gap) else return
  offer = Frozen.of(Trace { level, steps: nearest.steps + [Step { link: at, toward: source }] })
  for thing in link.things {
    if level_in(traces, thing) < level { traces[thing] = offer }
  }
}

spec fn are_chains(links: [Link], secret: Str, traces: Traces) -> Bool {
  every thing, trace in traces { is_chain(links, secret, thing, trace.level, trace.steps) }
}

// No thing in the link could gain from another.
spec fn is_settled(traces: Traces, link: Link) -> Bool {
  every a in link.things {
    every b in link.things { level_in(traces, a) >= level_in(traces, b) - link.gap }
  }
}

// How much more nervous the linked things could get. Spreading has to stop, since it uses this up.
spec fn calm_left(traces: Traces, links: [Link]) -> Int {
  claim result >= 0

  links.flat_map(link => link.things).sum(thing => 100 - level_in(traces, thing))
}

proof fn warming_uses_up_calm(earlier: Traces, later: Traces, links: [Link], at: Size) {
  require at < links.size
  require every thing: Text { level_in(later, thing) >= level_in(earlier, thing) }
  require any thing in links[at].things { level_in(later, thing) > level_in(earlier, thing) }
  claim calm_left(later, links) < calm_left(earlier, links)
}

// A chain stays a chain, with the same level, whatever links are added later.
pub proof fn chain_survives(
  links: [Link],
  later: [Link],
  secret: Str,
  thing: Str,
  level: Int,
  steps: [Step],
) {
  require links.size <= later.size and later[..links.size] == links
  require is_chain(links, secret, thing, level, steps)
  claim is_chain(later, secret, thing, level, steps)

  if steps.last() is some(step) {
    nearer = level + links[step.link].gap
    chain_survives(links, later, secret, step.toward, nearer, steps[..steps.size - 1])
  }
}

// The needle misses nothing: no chain is stronger than the reading.
pub proof fn no_chain_is_stronger(mind: Mind, thing: Str, level: Int, steps: [Step]) {
  require is_chain(mind.links, mind.secret, thing, level, steps)
  claim mind.level(thing) >= level

  if steps.last() is some(step) {
    nearer = level + mind.links[step.link].gap
    no_chain_is_stronger(mind, step.toward, nearer, steps[..steps.size - 1])
  }
}

// New links never calm anything.
pub proof fn nothing_is_calmed(earlier: Mind, later: Mind, thing: Str) {
  require earlier.secret == later.secret and earlier.links.is_prefix_of(later.links)
  claim later.level(thing) >= earlier.level(thing)

  if earlier.traces.get(thing) is some(trace) {
    chain_survives(earlier.links, later.links, later.secret, thing, trace.level, trace.steps)
    no_chain_is_stronger(later, thing, trace.level, trace.steps)
  }
}

// An innocent word never reads as high as the secret.
pub proof fn only_the_secret_reads_100(mind: Mind, thing: Str) {
  claim (mind.level(thing) == 100) == (thing == mind.secret)

  if mind.traces.get(thing) is some(trace) {
    steps_are_real(mind.links, mind.secret, thing, trace.level, trace.steps)
  }
}

// Each step of a chain follows a link that exists, and loses something on the way.
proof fn steps_are_real(links: [Link], secret: Str, thing: Str, level: Int, steps: [Step]) {
  require is_chain(links, secret, thing, level, steps)
  claim level <= 100 - steps.size
  claim every step in steps { step.link < links.size }

  if steps.last() is some(step) {
    nearer = level + links[step.link].gap
    steps_are_real(links, secret, step.toward, nearer, steps[..steps.size - 1])
  }
}

// Links among things that all read below some level bring nothing up to that level.
pub proof fn calm_links_warm_nothing(earlier: Mind, later: Mind, thing: Str, level: Int) {
  require adds_calm_links(earlier, later, level) and later.level(thing) >= level
  claim earlier.level(thing) >= level

  if later.traces.get(thing) is some(trace) {
    chain_avoids_calm_links(earlier, later, thing, trace.level, trace.steps)
    no_chain_is_stronger(earlier, thing, trace.level, trace.steps)
  }
}

proof fn chain_avoids_calm_links(
  earlier: Mind,
  later: Mind,
  thing: Str,
  level: Int,
  steps: [Step],
) {
  require adds_calm_links(earlier, later, level)
  require is_chain(later.links, later.secret, thing, level, steps)
  claim is_chain(earlier.links, earlier.secret, thing, level, steps)

  if steps.last() is some(step) {
    nearer = level + later.links[step.link].gap
    chain_avoids_calm_links(earlier, later, step.toward, nearer, steps[..steps.size - 1])
    no_chain_is_stronger(earlier, step.toward, nearer, steps[..steps.size - 1])
  }
}

pub spec fn adds_calm_links(earlier: Mind, later: Mind, level: Int) -> Bool {
  earlier.secret == later.secret
    and earlier.links.is_prefix_of(later.links)
    and every at in earlier.links.size..later.links.size {
      every thing in later.links[at].things { earlier.level(thing) < level }
    }
}
