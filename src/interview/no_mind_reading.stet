// The proof that he can't read your mind, which is rule 1 in NOTES.md.
part of interview

// Whatever is on two people's minds, if they give the same answers and the needle reads the same,
// then he ends up with the same transcript of each.
pub proof fn only_the_needle_tells(a: Interview, b: Interview, count: Size) {
  require count <= a.transcript.size and count <= b.transcript.size
  require every at in 0..count { looks_alike(a.transcript[at], b.transcript[at]) }
  claim a.transcript[..count] == b.transcript[..count]

  if count > 0 { only_the_needle_tells(a, b, count - 1) }
}

spec fn looks_alike(a: Exchange, b: Exchange) -> Bool {
  a.answer == b.answer
    and a.asked.map(reading => reading.level) == b.asked.map(reading => reading.level)
    and a.said.map(reading => reading.level) == b.said.map(reading => reading.level)
}
