# Reviews

## 2027-01-07, after /think (f4f63a7)
**No bug found.**

### What I tried, on the built game
- 6,000 random games against a separately written model of the rules. They had thoughts, plurals, doubts, long answers, `/notes` and fleeing, and reached all five endings. His topics, the line-ups, the readings, the spreading, the doubts, the notebook, the theory, the P.S. and the verdict all agreed. Every printed chain ran from its word to the cake.
- 10,000 games with the same answer thirteen times and one thought. None was the perfect crime.
- About 60 odd lines: other scripts, emoji, invisible letters, escape codes, contractions, titles, and near misses of `/think`. Also invalid bytes and CR LF.
- A real terminal, with Ctrl-D in the middle of a line. Extreme and bad seeds, unreadable input and a full output device.
- Thirteen answers of 20,000 words with a thought, the notebook and `all` (2 s, 330 MB), 9,000 commands in a row, and a word with 100,000 accents.

### For the owner to decide
None of these plainly breaks a rule, but each can cost a player a decoy or a thought. The first four use `--seed 3`, after a first answer of "Yes."

1. **An invisible character before `/think` says the thought aloud.** Ordinary spaces before a command are ignored, but a no-break space (U+00A0) or a zero-width one (U+200B) isn't, and pasted text can have them. The line is then an answer. With U+00A0 before `/think a turnip`, he asks about the TURNIP, and his report quotes " /think a turnip" as your own words. Should such a line count as a command?
2. **The word after a noun can take its kind, for good, with no warning.** "I sat in the gazebo munching." puts the crime "somewhere about the MUNCHING". "With my pal Hortense." has it done "by means of the HORTENSE". "I saw Frances." is read as the plural of FRANCE, a place. README.md's limits on reading English cover none of the three. Should they be mended, or listed?
3. **The natural way to think of someone can be refused.** `/think Ahmed`, `/think a dragonfly` and `/think a saw` each get "Think of just one thing", by the known limits on -ed, -ly and small talk. `/think of Ahmed` works, but an answer of "Ahmed did it." then names nothing, since a thought teaches him no name. Should a thought be read more generously than an answer?
4. **A name needs its capital.** "Mr Brown" names BROWN, but "MR BROWN", "mr brown" and "mr. Brown" name nothing. NOTES.md says that case is ignored, and neither it nor README.md gives this exception.
5. **The open question in NOTES.md happens as described.** With `--seed 1`, type `/think the cake`, "The weather, a sock, a turnip.", "The weather, a sock.", "The weather, a turnip.", "The weather, a sock, a turnip." and `/quit`. After many jumps, he finds only that you "did something, acting alone".

### What's called proved
Each of these slips, made in a scratch copy, left all 153 claims proved. The committed code has none of them, and README.md now calls these parts only tested.
- The notebook's Twice row shows the doubted things.
- A thing takes its latest kind, so his theory can count one from a line-up as something else.
- "Cake" counts as a plural of "box", so an answer could turn a thought of one into the other.

## 2027-01-07, a second look (49ceabf)
**No bug found.** The code is the same as in the review above.

### What I tried, on the built game
- 3,000 random games against a build from before `/think` (eb4c68b). Only the help's new line differed. All 38 given cases match too, with that line allowed for in the older ones.
- The same games with a command or a refused thought put in, which changed nothing later. Then with a thought, and with the words varied by case, possessive, plural, composed accent and listed partner. The readings and endings stayed the same.
- 3,000 games of one repeated answer, made mostly of the mind's own words, with a thought aimed at the line-ups. None was the perfect crime.
- Seeds 0 to 9,999, which give all 192 Fridays. Twenty unseeded games replayed exactly from the seed that they printed.
- About 110 answers, mostly everyday ones, with adjectives, possessives, numbers, dashes, names and irregular plurals.
- The game's own output as its input, three deep, and the project's documents as answers.
- Live play through pipes, non-blocking input, a letter split across two writes, stopping and resuming, a byte order mark, UTF-16 and closed input.
- A 5 MB answer, 200,000 apostrophes, 100,000 titles, twelve answers of 20,000 names, and a thought respelled after 220,000 things. The worst took about 2 s and 360 MB.

### For the owner to decide
All of these come from reading English by word lists, which is settled, so I don't call them bugs. But each can cost a player a decoy, and README.md's limits don't cover the first four. Use `--seed 3`, answer "Yes.", type the line, and then `/quit`.

1. **A word between "in the" or "with a" and its noun can lose the kind.** "I sat in the old gazebo." puts the crime "somewhere about the GAZEBO". With "abandoned" or "lovely" for "old", he has no place, and the motive is 'GAZEBO'. "With a borrowed theremin." likewise gives no implement, where "With a new theremin." does. The player has done as README.md says, and NOTES.md calls such words ignored. Should they be passed over, as "old" is?
2. **A capital after a dash or a one-character ellipsis makes a person.** "Hmm… Certainly not." gives "while CERTAINLY kept watch", but "Hmm... Certainly not." names nothing. "Well - Absolutely not." does the same with ABSOLUTELY. Should those marks start a new sentence?
3. **A person can become a place, for good.** "I sat in Hortense's gazebo." and "At 5 Hortense came." both give "somewhere about HORTENSE". With "At five", she keeps watch. Should a possessive or a number in digits stop "in" and "at" from applying to the name?
4. **Most adjectives are things.** NOTES.md says that an adjective is a thing only after a title, but that holds just for a short list. `/think a red turnip` works, while `/think a yellow turnip` gets "Think of just one thing", and the answer "a yellow turnip" spreads your nerves to YELLOW. Should the list grow, or the note mention it?
5. **The known gap for small talk can earn a lasting doubt.** Answer "A llama." at question 2, and he asks about it. "With a saw.", "Will did it." or "My watch." then gets "And nothing to say about it. Invented, I think.", while "Yup." backs the llama up. Is that an acceptable price?
