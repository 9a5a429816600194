// The proof that his doubts can't hide the truth, which is rule 10 in NOTES.md.
part of interview

// Whatever made you jump when you walked in stays a suspect, once the needle has read it.
pub proof fn old_guilt_stays_suspect(session: Interview, thing: Str) {
  require session.minds_at_question[0].level(thing) >= 30 and was_read(session.transcript, thing)
  claim is_suspect(session.transcript, thing)

  prove every at in 0..session.minds_at_question.size {
    session.minds_at_question[at].level(thing) >= 30
      and session.minds_at_answer[at].level(thing) >= 30
  } by {
    old_guilt_lasts(session, at, thing)
  }

  theory.steady_jumps_are_suspect(session.transcript, thing)
}

proof fn old_guilt_lasts(session: Interview, at: Size, thing: Str) {
  require at < session.minds_at_question.size
  claim session.minds_at_question[at].level(thing) >= session.minds_at_question[0].level(thing)
  claim session.minds_at_answer[at].level(thing) >= session.minds_at_question[0].level(thing)

  memories_last(session, at)
  mind.nothing_is_calmed(session.minds_at_question[0], session.minds_at_question[at], thing)

  // This starts from your first mind too, since a respelled thought isn't just a new link.
  mind.nothing_is_calmed(session.minds_at_question[0], session.minds_at_answer[at], thing)
}

// You keep every link that you walked in with.
proof fn memories_last(session: Interview, at: Size) {
  require at < session.minds_at_question.size
  claim holds_all_of(session.minds_at_question[at], session.minds_at_question[0])
  claim holds_all_of(session.minds_at_answer[at], session.minds_at_question[0])

  if at > 0 { memories_last(session, at - 1) }
}

spec fn holds_all_of(later: Mind, earlier: Mind) -> Bool {
  earlier.secret == later.secret and earlier.links.is_prefix_of(later.links)
}
