// Your one thought, which links as an answer does, but which he never hears.
part of interview

pub type Thinking = about(Text) | had_already | not_one_thing

// Makes the link that this line would make as an answer, but in silence.
pub fn Interview.think(edit self, line: Str) -> Thinking {
  require @transcript.size < examiner.question_count

  claim never panics
  claim terminates

  // He hears nothing, and the question still waits, with the readings that it had.
  claim @transcript == old @transcript and identical(@minds_at_question, old @minds_at_question)
  claim @transcript_if_left() == (old self).transcript_if_left()
  claim identical(@minds_at_answer[..@transcript.size], old @minds_at_answer[..@transcript.size])

  // It's refused for just these reasons, and then changes nothing.
  spec named = words.mentions_in(line, things_heard(old @transcript))
  claim (result is :had_already)
    == any link in (old self).mind_now().links { link.origin is :thought(_) }
  claim result is :had_already or (result is :not_one_thing) == (named.size != 1)
  claim result is :about(_) or identical(self, old self)

  // Otherwise your mind gains the link that the answer would have made, and no other.
  claim if result is :about(thing) and @question() is some(question) {
    spoken = link_from((old self).exchange(question, line), @transcript.size)
    thing == named[0].thing
      and @mind_now().links
        == (old self).mind_now().links + [Link { ..spoken, origin: :thought(@transcript.size) }]
  }

  if @mind_now().links.any(link => link.is_thought()) { return :had_already }
  question = @question() else panic("the interview isn't over")
  unspoken = @exchange(question, line)
  [mention] = unspoken.mentions else return :not_one_thing

  at = @transcript.size
  var next = copy @mind_now()
  next.associate(Link { ..link_from(unspoken, at), origin: :thought(at) })
  @minds_at_answer[at] = Frozen.of(next)
  :about(mention.thing)
}

// You may think of wombats, and then say "a wombat". He can only have the word that he hears, so
// it's your mind that goes over to his spelling.
fn Interview.respell_thought(edit self, answer: Str) {
  claim @transcript == old @transcript and identical(@minds_at_question, old @minds_at_question)
  claim identical(@minds_at_answer[..@transcript.size], old @minds_at_answer[..@transcript.size])
  claim @mind_now().secret == (old self).mind_now().secret
  claim @mind_now().links.size == (old self).mind_now().links.size
  claim keeps_links((old self).mind_now().links, @mind_now().links)
  claim keeps_things((old self).mind_now().links, @mind_now().links)

  at = @mind_now().links.find_where(link => link.is_thought()) else return
  var heard = things_heard(@transcript)
  heard.extend(words.mentions_in(answer, heard).map(mention => mention.thing))
  unspoken = @mind_now().links[at].things
  spoken = unspoken.map(thing => words.heard_form(thing, heard))
  if spoken != unspoken {
    @minds_at_answer[@transcript.size] = Frozen.of(@mind_now().relinked(at, spoken))
  }
}
