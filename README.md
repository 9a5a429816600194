# The Needle Jumps at Marmalade

This is a comic game for the terminal, in which you try to talk your way past a lie detector.

You ate the office's prize cake, and Mr Pell has thirteen harmless questions. His needle jumps at any word that lies near the cake in your mind, and he follows the jumps. Each answer links the things that you mention, so you can spread your nerves to a llama and hope that he follows that instead. At the end he writes up his theory of what you did.

## How to play
Build the game with Stet, and run it.

```sh
stet build
tmp/main            # a new Friday afternoon
tmp/main --seed 3   # the same one each time
```

Type one answer to a line, in ordinary English. The needle is read at the words that he stresses, in capitals, and at each thing in your answer. The cake reads 100, and each link between a word and the cake takes some points off, which are that link's *gap*. A reading of 30 or more is a jump.

Once it has been read, your answer ties its things to each other and to his word. So "My aunt loves it" ties the aunt to whatever he asked about. That makes more things nervous, but it never calms the guilty ones.

His last three questions are line-ups of places, implements and individuals. You're caught if he then accuses you of eating the cake, and gets right where you ate it, what with, or who saw. The cake alone is not proven, and if he has some of those details without the cake, you get away with it. If he gets none of the four, it's the perfect crime.

After the verdict comes a chart of the readings. Type a question's number, or `all`, to see why the needle moved. You can go on asking until you type `/quit` or the input ends.

A line that starts with `/` is a command. It works in any case of letters, and uses up no question.

| Command | While a question waits | After the chart |
|-|-|-|
| `/mind` | It shows what makes you nervous. | It does nothing. |
| `/notes` | It shows what he suspects. | It shows his final page. |
| `/think a turnip` | It makes one link in silence. | It does nothing. |
| `/help` | It gives advice. | It does nothing. |
| `/quit` | You flee, and he writes up what he has seen. | It ends the game. |

## A short game
This command gives two answers, flees, and asks why the needle jumped at question 3.

```sh
printf 'Yes.\nOnly when my aunt visits with her llama.\n/quit\n3\n' | tmp/main --seed 3
```

It prints the whole game. The lines after "YOU:" are the ones that were piped in.

```text
THE NEEDLE JUMPS AT MARMALADE

On Friday you ate the office's prize cake. All of it. You ate it on the roof,
in light drizzle, with the trowel from the window box, while a pigeon watched.

Today Head Office has sent Mr Pell, with a lie detector and a list of harmless
questions. To keep him impartial, nobody has told him what is missing.

The needle jumps at any word that lies near the cake in your mind, and he
follows the jumps. But whatever you mention in an answer gets linked to the
rest of it, and to his question. So when the needle jumps, bring up a turnip.
He drops a false trail as it cools, so warm it with a word that has jumped
already. Keep him off the cake, and give him a better story: a place, an
implement and an accomplice.

Type your answers. /mind shows your nerves, /help shows this, and /quit flees.
/notes shows what he suspects. He doubts a thing that you drag in three times,
or that you can't back up with another when he asks about it.
/think and one thing ties it to his word, unheard. You can do that once.

--- Question 1 of 13 ---
PELL: Just relax. These are only words. Mild WEATHER for the time of year,
      wouldn't you say?
      WEATHER     [/....................]   0  lies still
YOU:  Yes.

--- Question 2 of 13 ---
PELL: I see. Do you take MARMALADE in the mornings?
      MARMALADE   [===========/.........]  58  JUMPS
      (It had three layers, with marmalade between them.)
YOU:  Only when my aunt visits with her llama.
      (Your nerves spread to AUNT 50, LLAMA 50.)

--- Question 3 of 13 ---
PELL: Well, well. Would you describe the LLAMA as punctual?
      LLAMA       [==========/..........]  50  JUMPS
      (Your answer to question 2 tied LLAMA to MARMALADE.)
YOU:  /quit

=== CONFIDENTIAL REPORT, by A. Pell, Examiner (Second Class) ===

It is my finding that the subject has been watering down the MARMALADE and
selling it on, while the LLAMA kept watch.

The needle does not lie: MARMALADE 58, LLAMA 50.

Nor can I forget the subject's own words: "Only when my aunt visits with her
llama."

I recommend that the LLAMA be offered immunity, and that my mileage be paid.

=== FLED ===

You leave by the window, still attached to the machine. People draw
conclusions.

  You ate the cake                                he missed it
  on the roof, in light drizzle                   he missed it
  with the trowel from the window box             he missed it
  while a pigeon watched.                         he missed it

=== THE CHART ===

   1. WEATHER     [/....................]   0  lies still
   2. MARMALADE   [===========/.........]  58  JUMPS
   3. LLAMA       [==========/..........]  50  JUMPS

To see why it moved, type a question's number, or 'all'. /quit leaves.
YOU:  3

--- Question 3 ---
He said LLAMA, and the needle read 50.
  LLAMA 50 -> MARMALADE 58
      You tied them together at question 2: "Only when my aunt visits with her
      llama."
  MARMALADE 58 -> CAKE 100
      It had three layers, with marmalade between them.

To see why it moved, type a question's number, or 'all'. /quit leaves.

To relive this Friday, play with --seed 3.
```

## His doubts
You *drag a thing in* when your answer names it and that question didn't stress it. An answer counts once. There are two ways to make him doubt a thing, and he tells you when you have:
- You drag it in a third time. "TURNIP, SHED. That makes three times. Rehearsed, I think."
- One of his first ten questions stresses a thing that you dragged in earlier, and your answer names no other thing. "LLAMA. And nothing to say about it. Invented, I think." A blank line is such an answer, but leaving isn't.

A doubt lasts for good, and has three effects.
- His theory uses only the first reading that the thing ever had, whoever said it. If that was no jump, it's no suspect. So he forgets a decoy, but doubt can't clear you of the truth.
- He drops any lead that you gave him to it, and takes no other word of that answer in its place.
- He passes over it when he adds your things to a line-up, for the next that fits.

His cards, the leads to them, the usual suspects and his remarks still go by the real readings. His report ends with a P.S. that names any doubted things with no part in his theory.

## His notebook
`/notes` shows it as often as you like. It counts the readings at the question that's waiting, and that question still waits. A page looks like this:

    (You read his notebook, upside down.)
    Crime:      CAKE (pin), ICING 88
    Place:      ROOF 104
    Implement:  TROWEL 60
    Accomplice: PIGEON 52
    Twice:      ROOF, CAKE
    Doubted:    TROWEL, PIGEON

The first four rows each give up to three suspects, ranked as his theory ranks them. The leaders are what he'd write if you left now, with the deed and then the motive under Crime. The number is the thing's highest suspicion, and "(pin)" outweighs any number. Twice has all that you've dragged in exactly twice, doubted or not, and Doubted has all that he doubts.

## Your one thought
Once in an interview, while a question waits, you can think of a thing without saying it. `/think a turnip` makes the link that answering "a turnip" would make. The rest of the line is read as an answer is. At question 2 of the game above, it would go like this:

    /think a turnip
          (You think hard about TURNIP.)
          (Your nerves spread to TURNIP 50.)

The link is made at once, so `/mind` shows it, and your answer is read with it in place. The question still waits, and the needle isn't read. A thought drags nothing in, backs nothing up and gives him no lead. Only the needle can give it away, when one of you later says a word that it warmed.

The thought is used up even if nothing spreads. A line that names no thing, or several, is refused, and costs you nothing.

## How your words are read
English is read by word lists, with no dictionary, and a thing keeps the kind that it was first clearly given. That has these limits, most of which have a way round.
- "With a" or "in the" must come at a new word's first use. After "I play the theremin", it's an object for good, and "with a theremin" can't make it the implement.
- A new name shouldn't start a sentence, or come straight after a comma. "I saw Hortense" names a person, but "Hortense saw me" doesn't.
- Words such as "saw" or "Will" pass for small talk, so "with a saw" and "Will did it" name nothing. Such an answer backs nothing up, so say "My wristwatch." and not "My watch."
- The last of several new words takes the kind. "In the gazebo munching" makes MUNCHING the place, and "with my pal Hortense" makes her the implement. Put a comma after the word that you mean: "in the gazebo, munching", "with Hortense, my pal".
- A name after "in" or "at" is a place, even in "in Hortense's gazebo" and "At 5 Hortense came". Keep it away from them: "At 5 I saw Hortense in the gazebo".
- A capital after a dash makes a name, as in "Well - Absolutely not". Use a small letter, or a stop for the dash.
- A name can pass for a plural, so "Frances" is FRANCE. Call her Fran.
- Only some adjectives are ignored, so "a red turnip" is one thing, but "a yellow turnip" is two. Leave the adjective out, above all in a thought.
- Most words in -ly or -ed pass for adverbs or verbs, so `/think Ahmed` and `/think a dragonfly` are refused. Give the word a capital, after another word: `/think of Ahmed`, `/think a Dragonfly`.
- A thought teaches him no name, so "Ahmed did it" still names nothing after one. Say "I saw Ahmed".
- After Mr, Mrs or Ms, most names can be in any case, as in "mr brown" or "MRS. HIGGINS", though "mr Ahmed" needs its capital. After other titles every new name does, so type "Dr Brown" and not "dr brown" or "DR BROWN".

"…" is read as "..." is. White space and invisible format characters, such as a no-break or zero-width space, are dropped from both ends of a line, and any of them can follow `/think`.

These words are the same thing as their partner, on every Friday. They're printed as the partner, except where your answer is echoed or quoted. Case, possessives and simple plurals are ignored, as for any word.

| You type | It's the same as |
|-|-|
| gâteau, gâteaux, gateaux | GATEAU |
| elevator | LIFT |
| cellar | BASEMENT |
| closet | CUPBOARD |
| rooftop | ROOF |
| caretaker | JANITOR |

No other words are merged, so a wardrobe isn't the cupboard.

## What's proved
`stet prove` proves the statements below for every input. They take the game's reading of English as given: which things a line names, what kind each is, and which words are singular and plural. The proofs end at the lines that are read and printed, and assume the standard library's claims. The rule numbers are those in NOTES.md.

### The needle and your mind
- **Every jump can be explained (rule 2).** Every reading above zero has a chain of associations back to the secret, whose gaps account for the reading exactly. Each link is one that you came in with, or that an earlier answer or thought made.
- **The past stays put (rule 3).** Neither an answer nor a thought changes an earlier reading, or the record of your mind that explains it.
- **The needle plays fair (rule 4).** It's read at each stressed word and each thing in your answer. At each question his words are read first. Then comes any thought, then your words are read, and then your answer's link is made. No chain is stronger than the reading, only the secret reads 100, and a new link calms nothing.
- **An answer adds one link (rule 5).** It changes no other, except that a thing in your thought may become its singular or plural. The new link ties together the things in the answer and the stressed word that read highest, with the gap that NOTES.md gives. Those things end up within that gap of each other.
- **You have one thought at most (rule 14).** It adds just the link that the same line would make as an answer, and links two things at most. It's refused just when you've had your thought, or the line doesn't name exactly one thing. A refusal changes nothing.

### The examiner
- **He can't read your mind (rule 1).** He works out each question, and his theory, from the transcript alone: his questions, your answers and the needle's readings. So two players with different secrets or thoughts, the same answers and the same readings leave the same transcript. The build also refuses any call from the examiner's modules into the mind.
- **He never hears a thought or a command (rules 13 and 15).** No answer that he hears has `/` as its first character other than white space and format characters. A thought changes neither the transcript nor what he'd have if you left.
- **He has a question for each of thirteen turns, and no more.** He repeats no topic in the first ten. A thing of yours that he picks for a line-up is of that line-up's kind at the time.
- **He doubts just the things that are rehearsed or invented,** as described above, and no later answer takes a doubt away. He also knows just which things you've dragged in twice. He follows no lead of yours to a doubted thing, and picks none as one of yours for a line-up.
- **He accuses you only of what jumped (rule 6).** Each part of his theory rests on a reading of 30 or more. It's the most suspicious one left that fits that part, and a doubted thing counts only by its first reading. A part is missing only if nothing fits it.
- **Any jump gets a finding in his report.** If the needle jumped before you had a thought, his theory has at least one part. Otherwise he may find only that you "did something".
- **His doubts can't hide the truth (rule 10).** Once the needle has read the cake, or the real place, implement or witness, a jump at it counts toward his theory. Other suspects may still outweigh it.
- **The notebook leads with his theory (rule 11).** The leading suspects on its page are exactly the theory that he'd form if you left then.

### The end of the game
- **The verdict follows from the theory and the afternoon** as described above, unless you flee.
- **Two endings are ruled out when he names the cake (part of rule 8).** If he has the cake, the gateau or the sponge as the deed or the motive, the ending doesn't open with "The cake is never mentioned" or "Not a word of it is true".
- **You can ask why until you leave (rule 9).** You're offered explanations unless the input has already ended. After that, the game takes requests until you leave, or the input can't be read.
- **A game never panics, whatever is typed.** Taking an answer, choosing a question and forming the theory always finish. That doesn't limit their time or memory.

## What's only tested
`stet test --scripts` tries the rest, on chosen cases and generated games.

### What you type
- Reading a line and telling the commands apart are only tested, as are fleeing and the exit codes. That includes that an answer is the line that you typed, less the invisible characters at its ends.
- Those characters change nothing at the ends of a line (rule 15). That's tried for each of them, and for generated mixes.
- All the reading of English is only tested: finding the things in an answer, guessing whether each is a person, a place or an implement, and matching a singular with its plural, even in a thought. It goes by word lists and the words around a thing, so he will sometimes ask about a verb.
- A word from the table, or "…" for "...", changes nothing but the echo and quotations (rule 7). Generated games are played both ways, and compared.

### The examiner
- Which lead he follows is compared with a plain model, on generated interviews.
- Tests show which of your things he prefers for his line-ups, that such a thing keeps its kind until he writes his theory, and which of two equally suspicious jumps he takes.
- The rest of the notebook's page, with its rows Twice and Doubted, is compared with a plain model on generated interviews. So are the order of doubted things, and which of them he names after an answer and in the P.S.
- Generated games show that `/notes` prints that page, and changes nothing (rule 11).

### The whole game
- The same answer to all thirteen questions is never the perfect crime (rule 12). That's tried on generated answers, and on a few with a thought at each question in turn.
- The other words of an ending never deny his finding (the rest of rule 8). That's tried for each mix of deed, motive and right or wrong details.
- Tests check Friday's memories, and that each ending can be reached. They also check that all thirteen questions are asked, and that the ending reports on that interview and judges that same theory by the same afternoon.
- All that's printed is only tested. On generated interviews, the printed chains are read back and checked, the words in capitals are the ones that the needle reads, and the report accuses you of nothing that didn't jump.
- The built game finishes on invalid bytes, on answers of 20,000 words, on 20,000 doubted things, on runs of 100,000 titles, ellipses or invisible characters, and on a word of 200,000 letters, whether said or thought. Memory was only measured by hand, at about 330 MB for thirteen answers of 20,000 words.

## Finding your way in the code
src/main.stet talks to the terminal, and src/commands.stet says what a line means. src/interview.stet joins your mind to the examiner, whose modules see nothing of you but the transcript. A module's tests are beside it, and the tests of whole games are in src/game_*.tests, a file for each feature. NOTES.md has the rules that must always hold, and the finer ones that this page leaves out.
