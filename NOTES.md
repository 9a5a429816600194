# Notes

## Open questions about the spec
- **Does an answer link to the question too?** The spec only links "the things you mention". Here the word that you were asked about counts as mentioned, since otherwise "My aunt loves it" would link nothing.
- **Does spreading nervousness calm its source?** Here it doesn't. An answer makes more things nervous, and the guilty ones stay as they were.
- **Does the examiner know that a cake is missing?** Here he doesn't, since he "sees only the questions, answers and needle readings". The cake is one harmless topic among the others on his list.

## Rules that must always hold
1. The examiner can't read my mind. His questions and his theory come from the questions, my answers and the needle's readings, and from nothing else.
2. Every jump can be explained afterward, as a chain of associations that I really had at the time, from the word back to the cake.
3. Nothing that I say changes an earlier reading, or its explanation.
4. The needle plays fair. It shows the strongest chain from a word to the cake, and lies still if there's none.
5. My answer links the things that I mention, so that nervousness spreads among them. It links nothing else.
6. Whatever I type, the interview ends in a theory, and he only accuses me of things that made the needle jump.
