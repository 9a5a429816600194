// The interview, where the needle is the only wire between your mind and the examiner.
part interview/link, interview/thought
part interview/no_mind_reading, interview/lasting_guilt, interview/some_theory

import ./examiner
import ./mind { Gap, Link, Mind, Trace, is_chain, predate }
import ./theory { is_suspect, was_read }
import ./transcript { Exchange, Question, Reading, things_heard }
import ./words

pub type Speaker = examiner | you

pub type Interview {
  pub readonly transcript: List<Exchange>,
  // Your mind at two moments of each exchange: as he asks, and as you answer. Only a thought comes
  // between them. Each list has one more entry, for the exchange that's under way.
  pub readonly minds_at_question: List<Frozen<Mind>>,
  pub readonly minds_at_answer: List<Frozen<Mind>>,
}
  claim @minds_at_question.size == @transcript.size + 1
    and @minds_at_answer.size == @minds_at_question.size
  claim examiner.has_single_topics(@transcript)
  // The examiner chose each question from the transcript before it.
  claim every at, exchange in @transcript {
    examiner.next_question(@transcript[..at]) == exchange.question
  }
  // The things in each answer come from its words and the transcript before it.
  claim every at, exchange in @transcript {
    match exchange.answer {
      some(text) => words.mentions_in(text, things_heard(@transcript[..at])) == exchange.mentions
      none => exchange.mentions.is_empty()
    }
  }
  // The needle is read at every word that he stresses, and at every thing that you mention.
  claim every exchange in @transcript {
    exchange.asked.map(reading => reading.thing) == exchange.question.stressed
      and exchange.said.map(reading => reading.thing) == exchange.mentions.map(each => each.thing)
  }
  // Each reading is of your mind as it was when the word was spoken.
  claim every at, exchange in @transcript { are_true(exchange.asked, @minds_at_question[at]) }
  claim every at, exchange in @transcript { are_true(exchange.said, @minds_at_answer[at]) }
  // While a question waits, your mind can gain a thought or respell it, and nothing else.
  claim every at, then in @minds_at_answer {
    gains_only_a_thought(@minds_at_question[at], then, at)
  }
  // An interview has one thought at most, and a thought links two things at most.
  claim every then in @minds_at_answer { then.links.count(link => link.origin is :thought(_)) <= 1 }
  claim every then in @minds_at_answer {
    every link in then.links { link.origin is not :thought(_) or link.things.size <= 2 }
  }
  // From an answer to the next question, your mind gains the link that it made, and no other.
  claim every at, exchange in @transcript {
    @minds_at_question[at + 1].secret == @minds_at_answer[at].secret
      and @minds_at_question[at + 1].links == @minds_at_answer[at].links + [link_from(exchange, at)]
  }
  // So that link ties only things that the needle has read. `follow_back` needs this said without
  // `link_from`, since the prover doesn't know that a call of it in a claim returns.
  claim every at, exchange in @transcript {
    ties_only(exchange, @minds_at_answer[at], @minds_at_question[at + 1])
  }
  // So no reading is ever put down to an answer or a thought that was still to come.
  claim every at, then in @minds_at_question { predate(then.links, at) }

spec fn are_true(readings: [Reading], then: Mind) -> Bool {
  every reading in readings { reading.level == then.level(reading.thing) }
}

spec fn gains_only_a_thought(before: Mind, after: Mind, at: Int) -> Bool {
  before.secret == after.secret
    and keeps_links(before.links, after.links)
    and every new in before.links.size..after.links.size {
      after.links[new].origin is :thought(when) and when == at
    }
}

// Each link is still there as it was, except for how a thought's things are spelled.
spec fn keeps_links(before: [Link], after: [Link]) -> Bool {
  before.size <= after.size and every at, link in before {
    after[at].origin == link.origin
      and after[at].gap == link.gap
      and after[at].things.size == link.things.size
      and (link.origin is :thought(_) or after[at].things == link.things)
  }
}

// Each thing in each link is as it was, or has become its own singular or plural.
spec fn keeps_things(before: [Link], after: [Link]) -> Bool {
  every at, link in before {
    every place, thing in link.things {
      after.get(at)?.things.get(place) is some(now)
        and (now == thing or words.is_form_of(now, thing))
    }
  }
}

spec fn ties_only(exchange: Exchange, before: Mind, after: Mind) -> Bool {
  before.links.is_prefix_of(after.links) and every at in before.links.size..after.links.size {
    every thing in after.links[at].things {
      (any reading in exchange.asked { reading.thing == thing })
        or any reading in exchange.said { reading.thing == thing }
    }
  }
}

pub fn Interview.new(take guilty: Mind) -> Interview {
  proved require predate(guilty.links, 0)
  claim result.transcript.is_empty() and identical(result.mind_now(), old guilty)

  start = Frozen.of(guilty)
  Interview { transcript: [], minds_at_question: [start], minds_at_answer: [start] }
}

pub fn Interview.mind_now(self) -> read Mind { @minds_at_answer[@transcript.size].value }

// Your mind when a word of this exchange was spoken.
pub fn Interview.mind_when(self, at: Size, speaker: Speaker) -> read Mind {
  require at <= @transcript.size

  match speaker {
    :examiner => @minds_at_question[at].value
    :you => @minds_at_answer[at].value
  }
}

// Returns none when the interview is over.
pub fn Interview.question(self) -> Question? { examiner.next_question(@transcript) }

// Reads the needle at words of the exchange that's under way.
pub fn Interview.read_needle(self, speaker: Speaker, things: [Text]) -> List<Reading> {
  claim result.map(reading => reading.thing) == things
  claim are_true(result, @mind_when(@transcript.size, speaker))

  then = @mind_when(@transcript.size, speaker)
  things.map(thing => Reading { thing, level: then.level(thing) })
}

// Pass none for leaving, which isn't the same as saying nothing.
pub fn Interview.answer(edit self, answer: Str?) {
  require @transcript.size < examiner.question_count

  claim never panics
  claim terminates

  // Nothing that's said alters an earlier reading, or the mind that explains it.
  claim @transcript.size == old @transcript.size + 1
  claim @transcript[..old @transcript.size] == old @transcript
  claim identical(@minds_at_question[..old @minds_at_question.size], old @minds_at_question)
  claim identical(
    @minds_at_answer[..old @transcript.size],
    old @minds_at_answer[..@transcript.size],
  )

  // He hears just what was typed.
  claim @transcript[old @transcript.size].answer == answer

  // Leaving gives him just what his notebook was counting.
  claim if answer is none { @transcript == (old self).transcript_if_left() }

  // The mind gains the link that this answer makes, and no other.
  claim @mind_now().secret == (old self).mind_now().secret
  claim @mind_now().links.size == (old self).mind_now().links.size + 1
  claim keeps_links((old self).mind_now().links, @mind_now().links)
  claim keeps_things((old self).mind_now().links, @mind_now().links)
  claim @mind_now().links.last()
    == link_from(@transcript[old @transcript.size], old @transcript.size)

  question = @question() else panic("the interview isn't over")
  if answer is some(text) { @respell_thought(text) }
  exchange = @exchange(question, answer)
  var next = copy @mind_now()
  next.associate(link_from(exchange, @transcript.size))
  @transcript.push(exchange)
  after = Frozen.of(next)
  @minds_at_question.push(after)
  @minds_at_answer.push(after)
}

// What he'd have seen if you left now, which includes the readings at the question that's waiting.
pub fn Interview.transcript_if_left(self) -> List<Exchange> {
  question = @question() else return @transcript
  @transcript + [@exchange(question, none)]
}

fn Interview.exchange(self, question: Question, answer: Str?) -> Exchange {
  mentions = answer.map(text => words.mentions_in(text, things_heard(@transcript))) else []
  Exchange {
    question,
    asked: @read_needle(:examiner, question.stressed),
    answer,
    mentions,
    said: @read_needle(:you, mentions.map(mention => mention.thing)),
  }
}

// Why the needle read as it did, at one of the things in an exchange.
pub fn Interview.explain(self, at: Size, speaker: Speaker, reading: Reading) -> Trace {
  require at < @transcript.size

  spec readings = if speaker is :you { @transcript[at].said } else { @transcript[at].asked }
  spec then = @mind_when(at, speaker)
  claim if readings.has(reading) {
    result.level == reading.level
      and (reading.level == 0
        or is_chain(then.links, then.secret, reading.thing, reading.level, result.steps))
  }

  @mind_when(at, speaker).trace(reading.thing)
}
