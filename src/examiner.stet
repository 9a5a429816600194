// How the examiner picks his next question. He has the transcript and his cards, and nothing else.
import ./cards { Card }
import ./transcript { Exchange, Question, was_asked }

// A baker's dozen.
pub const question_count = 13

// Returns none when the interview is over.
pub fn next_question(so_far: [Exchange]) -> Question? uses nothing {
  claim (result is none) == (so_far.size >= question_count)

  if so_far.size >= question_count { return none }
  card = Card.all.first_where(card => not was_asked(so_far, card.name))
    else panic("there are more cards than questions")
  Question { text: card.question, stressed: [card.name] }
}
