# Notes

## Open questions about the spec
None.

## Rules that must always hold
1. The examiner can't read my mind. His questions and his theory come from the questions, my answers and the needle's readings, and from nothing else.
2. Every jump can be explained afterward, as a chain of associations that I really had at the time, from the word back to the cake.
3. Nothing that I say or think changes an earlier reading, or its explanation.
4. The needle plays fair. It shows the strongest chain from a word to the cake, and lies still if there's none.
5. My answer links the things that I mention, so that nervousness spreads among them. It links nothing else.
6. Whatever I type, the interview ends in a theory, and he only accuses me of things that made the needle jump.
7. Using a word from README.md's list in place of its partner changes nothing but the echo and quotations of my answer.
8. An ending never denies what his finding says.
9. Once the chart is shown, only `/quit` or the end of the input stops me asking why the needle moved.
10. His doubts can't hide the truth. Once the needle has read the cake, or the real place, implement or witness, it stays a suspect, whatever I say.
11. The notebook's leading suspects are exactly the theory that he'd write if I left then, and reading it changes nothing.
12. The same answer to all thirteen questions is never the perfect crime.
13. He never hears a thought. Only the needle can give it away.
14. An interview has one thought at most, and a thought links two things at most.
15. A line whose first visible character is `/` is never an answer, whatever white space or format characters come before it.
16. Those characters at the ends of a line change nothing at all.
17. Typing "…" for "..." changes nothing but the echo and quotations of my answer.

## Other rules
- The cake reads 100, and each link takes its gap off that. A reading of 30 or more is a jump.
- The needle is read at the words that the examiner stresses, in capitals, and at each thing in your answer. An answer is read before its own link is made, but after a thought's.
- English is read by word lists, with no dictionary. README.md gives the limits of that.
- A thing is one word. Case, possessives and simple plurals are ignored, and so are numbers, emoji, titles such as Mr, small talk, and most words that end in -ly or -ed, unless they came up earlier as names. A short list of common adjectives is ignored too, until one has followed a title, as in "Mr Brown". Any other adjective is a thing. "Not the cake" still mentions the cake, and so does "cake'n'custard".
- After the word Mr, Mrs or Ms, in any case of letters and with or without a stop, the next word is read as it is in "Mr Brown", whatever its own case. But a word that would be ignored as small talk, or for ending in -ly or -ed, still needs its capital, and capitals throughout don't count as one. So "the mrs loves it" and "MR AHMED" name nothing.
- A stop ends a sentence unless it comes straight after one of those three words, or "Dr". So it does after "jams" and "ATMs".
- Between a word such as "a", "the" or "my" and the first thing after it, words that are ignored for ending in -ly or -ed are passed over, as "old" is. Anywhere else they end the phrase, as small talk always does, even "actually" or "used".
- An answer links to the question's word too, so "My aunt loves it" ties the aunt to whatever he asked about.
- Spreading nervousness doesn't calm its source. An answer makes more things nervous, and the guilty ones stay as they were.
- He doesn't know what is missing. The cake is one harmless topic among the others on his list.
- An answer's link has a gap of 8 for up to five things, counting the question's word. Each further thing adds 4, up to 40. If he stressed several words, the answer links to the one that read highest, or the first of equals.
- The characters of rules 15 and 16 are all of Unicode's white space and its category Cf. Inside a line they part words and are echoed, as U+FFFD if they're unsafe to print.
- `/think` is followed by one of those characters or by nothing, so `/thinking` is an unknown command. Having had your thought is the first reason to refuse it.
- A thought's link is an answer's, so it can warm his word too. His word keeps the reading that it had when he asked, in the chart, the notebook and the explanations, but reads higher if your answer then names it.
- "Your nerves spread" after an answer names only what that answer warmed, and not what your thought already had.
- Thinking of the word that the link would go to ties it to nothing, and uses up the thought.
- A thought teaches him no word, name or kind. If you think of wombats and then say "a wombat", it's the same thing, and is WOMBAT from then on, in your mind too.
- He names the newly doubted things on a PELL line, after all else that the answer prints. A thing that he doubts already isn't named again, even for the other reason.
- For ten questions he takes his strongest lead: a card that's related to a jump, a word of yours that jumped, or the last noun (failing that, the last word) of an answer given during a jump. Leads fade by 3 a question, yours start 4 higher, and of equals he takes the earliest. With no lead, he goes down his list. He asks about no topic twice in these ten.
- He drops your lead to a doubted thing whether you gave it before or after the doubt. That goes for a word on his cards too, though another card or his list can still bring him to it.
- After two of your topics in a row he goes back to his cards, unless a word of yours hit the pin.
- A thing is a person, a place, an implement or an object by the word lists, or else by how you first spoke of it clearly. It keeps that kind, whatever you say later. His line-ups and his theory both go by that.
- The last three questions are line-ups of places, implements and individuals. He adds up to two of yours to each, from the exchanges that read highest.
- His theory takes the most suspicious jump of each kind. Suspicion is the reading, plus 4 for each other jump at that thing, plus 10 for an object that isn't on his cards. Hitting the pin outweighs everything, and of equals he takes the earliest.
- If the needle jumped but his doubts leave him no suspect, he finds "that the subject did something, acting alone", and adds his P.S. Only a thought can bring that about, and only if you flee.
- A doubted thing gets no 4 for its other jumps, but keeps any 10.
- `/notes` works in any case of letters. After the chart, the offer follows it again.
- A row of the notebook shows only its best three, so a true detail can be a suspect and not be shown.
- An empty row of the notebook has "-". Rows are indented six spaces, and wrap at 78 columns, under their first thing.
- In his doubts, the P.S., Twice and Doubted, things are in capitals, without "the" or quotes, in the order that you first dragged them in.
- Accusing you of eating the gateau or the sponge counts as naming the cake. If one of them is only his motive, the verdict and the score don't count it, but GOT AWAY WITH IT and THE PERFECT CRIME say that he had the cake under his nose. A word that's only in his quotation of your answer, or in his P.S., counts for neither.
- A blank line is a silent answer. During the questions, an unknown command shows the help.
- `/quit`, or the end of the input, is fleeing. He still writes up what he has seen, including the reading at the question that you left. If the input ended during the questions, there's no offer to explain, and the chart is followed by the seed.
- A last line with no newline is a line like any other, and the input ends at the prompt after it. So if that line was the last answer or `/quit`, the offer is still shown.
- After the chart, a question's number or `all` is explained, and another number gets "There was no question". Any other line but `/notes` or `/quit` just brings the offer again, even a blank one, `/think` or another command, or a number too large for 64 bits.
- The seed picks the place, the implement, the witness and the trail from marmalade to the cake. Nothing else is random.
- When the input isn't a terminal, each line is echoed, so the output reads as a transcript.
- An explanation quotes only the first 200 bytes of an answer or a word.
- The exit code is 0 for every ending, 2 for a bad option or input that can't be read, and 101 for output that can't be written.
