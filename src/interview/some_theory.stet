// The proof that a jump leaves him something to accuse you of, which is part of rule 6 in NOTES.md.
part of interview

// Until you have a thought, his doubts never leave him without a suspect, since the first jump is
// at something that made you jump when you walked in. A thought can start the jumps from an unread
// thing.
pub proof fn any_jump_gives_a_theory(session: Interview, at: Size, jump: Reading) {
  require at < session.transcript.size and jump.level >= 30
  require session.transcript[at].asked.has(jump) or session.transcript[at].said.has(jump)
  require every link in session.minds_at_answer[at].links { link.origin is not :thought(_) }
  claim not theory.form_theory(session.transcript).evidence().is_empty()

  reads_alike(session, at, jump.thing)
  follow_back(session, at, jump.thing)
}

// Until you have a thought, the needle reads your words as it does his.
proof fn reads_alike(session: Interview, at: Size, thing: Str) {
  require at < session.minds_at_question.size
  require every link in session.minds_at_answer[at].links { link.origin is not :thought(_) }
  claim session.minds_at_answer[at].links == session.minds_at_question[at].links
  claim session.minds_at_answer[at].level(thing) == session.minds_at_question[at].level(thing)

  mind.nothing_is_calmed(session.minds_at_question[at], session.minds_at_answer[at], thing)
  mind.nothing_is_calmed(session.minds_at_answer[at], session.minds_at_question[at], thing)
}

// Follows a jump back through your answers, to a thing that made you jump when you walked in.
proof fn follow_back(session: Interview, at: Size, thing: Str) {
  require at < session.minds_at_question.size
  require every link in session.minds_at_question[at].links { link.origin is not :thought(_) }
  require session.minds_at_question[at].level(thing) >= 30 and was_read(session.transcript, thing)
  claim not theory.form_theory(session.transcript).evidence().is_empty()
  decreases at

  if at == 0 {
    old_guilt_stays_suspect(session, thing)
    theory.any_suspect_gives_a_theory(session.transcript, thing)
    return
  }

  exchange = session.transcript[at - 1]
  if (exchange.asked[..] + exchange.said[..]).first_where(reading => reading.level >= 30)
      is some(source) {
    reads_alike(session, at - 1, source.thing)
    follow_back(session, at - 1, source.thing)
  } else {
    before = session.minds_at_answer[at - 1]
    prove every reading in exchange.asked { before.level(reading.thing) < 30 } by {
      reads_alike(session, at - 1, reading.thing)
    }

    mind.calm_links_warm_nothing(before, session.minds_at_question[at], thing, 30)
    reads_alike(session, at - 1, thing)
    follow_back(session, at - 1, thing)
  }
}
