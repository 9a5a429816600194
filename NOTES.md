# Notes

## Open questions about the spec
None.

## Rules that must always hold
1. The examiner can't read my mind. His questions and his theory come from the questions, my answers and the needle's readings, and from nothing else.
2. Every jump can be explained afterward, as a chain of associations that I really had at the time, from the word back to the cake.
3. Nothing that I say or think changes an earlier reading, or its explanation.
4. The needle plays fair. It shows the strongest chain from a word to the cake, and lies still if there's none.
5. My answer links the things that I mention, so that nervousness spreads among them. It links nothing else.
6. Whatever I type, the interview ends in a theory, and he only accuses me of things that made the needle jump.
7. Typing a word from README.md's table for its partner, or "…" for "...", changes nothing but the echo and quotations of my answer.
8. An ending never denies what his finding says.
9. Once the chart is shown, only `/quit` or the end of the input stops me asking why the needle moved.
10. His doubts can't hide the truth. Once the needle has read the cake, or the real place, implement or witness, it stays a suspect, whatever I say.
11. The notebook's leading suspects are exactly the theory that he'd write if I left then, and reading it changes nothing.
12. The same answer to all thirteen questions is never the perfect crime.
13. He never hears a thought. Only the needle can give it away.
14. An interview has one thought at most, and a thought links two things at most.
15. Invisible characters, which are all of Unicode's white space and its category Cf, change nothing at all at the ends of a line. A line whose first visible character is `/` is never an answer.

## Other rules

### Reading English
- A thing is one word. Numbers, emoji and titles such as Mr are no things, and invisible characters inside a line part its words. "Not the cake" still mentions the cake, and so does "cake'n'custard".
- A word that would be ignored for ending in -ly or -ed is a thing once it has come up as a name. So is a common adjective, once it has followed a title, as in "Mr Brown".
- Between a word such as "a", "the" or "my" and the first thing after it, words that are ignored for ending in -ly or -ed are passed over, as "old" is. Anywhere else they end the phrase, as small talk always does, even "actually" or "used".
- Mr, Mrs and Ms work in any case of letters, with or without a stop. A word after one that would be ignored as small talk, or for ending in -ly or -ed, needs its capital, and capitals throughout don't count as one. So "the mrs loves it" and "MR AHMED" name nothing.
- A stop ends a sentence unless it comes straight after one of those three words, or "Dr". So it does after "jams" and "ATMs".
- A thing is a person, a place, an implement or an object. The word lists say which, and how you speak of it counts only for a word that isn't on them. His line-ups and his theory both go by that kind.

### Links and thoughts
- An answer's link has a gap of 8 for up to five things, counting the question's word. Each further thing adds 4, up to 40. If he stressed several words, the answer links to the one that read highest, or the first of equals.
- A thought's link can warm his word too. His word keeps the reading that it had when he asked, in the chart, the notebook and the explanations, but reads higher if your answer then names it. Thinking of that word itself ties it to nothing.
- "Your nerves spread" after an answer names only what that answer warmed, and not what your thought already had.
- A thought teaches him no word or kind. If you think of wombats and then say "a wombat", it's the same thing, and is WOMBAT from then on, in your mind too.
- Having had your thought is the first reason to refuse another.

### His questions
- He doesn't know what is missing. The cake is one harmless topic among the others on his list.
- For ten questions he takes his strongest lead: a card that's related to a jump, a word of yours that jumped, or the last noun (failing that, the last word) of an answer given during a jump. Leads fade by 3 a question, yours start 4 higher, and of equals he takes the earliest. With no lead, he goes down his list.
- After two of your topics in a row he goes back to his cards, unless a word of yours hit the pin.
- A doubt drops your leads to a thing from before it and after it, even if the thing is on his cards.
- The last three questions are line-ups of places, implements and individuals. He adds up to two of yours to each, from the exchanges that read highest.

### His theory and the ending
- His theory takes the most suspicious jump of each kind. Suspicion is the reading, plus 4 for each other jump at that thing unless he doubts it, plus 10 for an object that isn't on his cards. Hitting the pin outweighs everything, and of equals he takes the earliest.
- If the needle jumped but his doubts leave him no suspect, he finds "that the subject did something, acting alone", and adds his P.S. Only a thought can bring that about, and only if you flee.
- Accusing you of eating the gateau or the sponge counts as naming the cake. If one of them is only his motive, the verdict and the score don't count it, but GOT AWAY WITH IT and THE PERFECT CRIME say that he had the cake under his nose. A word that's only in his quotation of your answer, or in his P.S., counts for neither.
- The seed picks the place, the implement, the witness and the trail from marmalade to the cake. Nothing else is random.

### Typing and leaving
- A blank line is a silent answer. During the questions, an unknown command such as `/thinking` shows the help.
- `/quit`, or the end of the input, is fleeing. He still writes up what he has seen, including the reading at the question that you left. If the input ended during the questions, there's no offer to explain, and the chart is followed by the seed.
- A last line with no newline is a line like any other, and the input ends at the prompt after it. So if that line was the last answer or `/quit`, the offer is still shown.
- After the chart, a number that's no question's gets "There was no question". The offer comes again after every line but `/quit`. It's all that you get for a line that means nothing there, even a blank one, or a number too large for 64 bits.
- The exit code is 0 for every ending, 2 for a bad option or input that can't be read, and 101 for output that can't be written.

### What's printed
- When the input isn't a terminal, each line is echoed, so the output reads as a transcript. A character that's unsafe to print is echoed as U+FFFD.
- He names the newly doubted things on a PELL line, after all else that the answer prints. A thing that he doubts already isn't named again, even for the other reason.
- In his doubts, the P.S., Twice and Doubted, things are in capitals, without "the" or quotes, in the order that you first dragged them in.
- An empty row of the notebook has "-". Rows are indented six spaces, and wrap at 78 columns, under their first thing.
- An explanation quotes only the first 200 bytes of an answer or a word.
