# Reviews

## 2027-01-07, after /think (f4f63a7)
**No bug found.**

### What I tried, on the built game
- 6,000 random games against a separately written model of the rules. They had thoughts, plurals, doubts, long answers, `/notes` and fleeing, and reached all five endings. His topics, the line-ups, the readings, the spreading, the doubts, the notebook, the theory, the P.S. and the verdict all agreed. Every printed chain ran from its word to the cake.
- 10,000 games with the same answer thirteen times and one thought. None was the perfect crime.
- About 60 odd lines: other scripts, emoji, invisible letters, escape codes, contractions, titles, and near misses of `/think`. Also invalid bytes and CR LF.
- A real terminal, with Ctrl-D in the middle of a line. Extreme and bad seeds, unreadable input and a full output device.
- Thirteen answers of 20,000 words with a thought, the notebook and `all` (2 s, 330 MB), 9,000 commands in a row, and a word with 100,000 accents.

### For the owner to decide
None of these plainly breaks a rule, but each can cost a player a decoy or a thought. The first four use `--seed 3`, after a first answer of "Yes."

1. **An invisible character before `/think` says the thought aloud.** Ordinary spaces before a command are ignored, but a no-break space (U+00A0) or a zero-width one (U+200B) isn't, and pasted text can have them. The line is then an answer. With U+00A0 before `/think a turnip`, he asks about the TURNIP, and his report quotes " /think a turnip" as your own words. Should such a line count as a command?
2. **The word after a noun can take its kind, for good, with no warning.** "I sat in the gazebo munching." puts the crime "somewhere about the MUNCHING". "With my pal Hortense." has it done "by means of the HORTENSE". "I saw Frances." is read as the plural of FRANCE, a place. README.md's limits on reading English cover none of the three. Should they be mended, or listed?
3. **The natural way to think of someone can be refused.** `/think Ahmed`, `/think a dragonfly` and `/think a saw` each get "Think of just one thing", by the known limits on -ed, -ly and small talk. `/think of Ahmed` works, but an answer of "Ahmed did it." then names nothing, since a thought teaches him no name. Should a thought be read more generously than an answer?
4. **A name needs its capital.** "Mr Brown" names BROWN, but "MR BROWN", "mr brown" and "mr. Brown" name nothing. NOTES.md says that case is ignored, and neither it nor README.md gives this exception.
5. **The open question in NOTES.md happens as described.** With `--seed 1`, type `/think the cake`, "The weather, a sock, a turnip.", "The weather, a sock.", "The weather, a turnip.", "The weather, a sock, a turnip." and `/quit`. After many jumps, he finds only that you "did something, acting alone".

### What's called proved
Each of these slips, made in a scratch copy, left all 153 claims proved. The committed code has none of them, and README.md now calls these parts only tested.
- The notebook's Twice row shows the doubted things.
- A thing takes its latest kind, so his theory can count one from a line-up as something else.
- "Cake" counts as a plural of "box", so an answer could turn a thought of one into the other.
