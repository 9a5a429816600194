# The Needle Jumps at Marmalade

You ate the office's prize cake. Mr Pell has a lie detector and thirteen harmless questions. The needle jumps at any word that lies near the cake in your mind, and he follows the jumps. Each answer links the things that you mention, so you can spread your nerves to a llama and hope that he follows that instead. At the end he writes up his theory, and you can ask why the needle moved at any question.

    stet build
    tmp/main            # a new Friday afternoon
    tmp/main --seed 3   # the same one each time

Type one answer to a line, in ordinary English. `/mind` shows what makes you nervous, `/help` gives advice, and `/quit` flees. With `--seed 3`, after a first answer of "Yes.":

    --- Question 2 of 13 ---
    PELL: I see. Do you take MARMALADE in the mornings?
          MARMALADE   [===========/.........]  58  JUMPS
          (It had three layers, with marmalade between them.)
    Only when my aunt visits with her llama.
          (Your nerves spread to AUNT 50, LLAMA 50.)

    --- Question 3 of 13 ---
    PELL: Well, well. Would you describe the LLAMA as punctual?
          LLAMA       [==========/..........]  50  JUMPS
          (Your answer to question 2 tied LLAMA to MARMALADE.)

You're caught if he names the cake and gets right where you ate it, what with, or who saw. If he gets none of the four, it's the perfect crime.

## What's proved
- Each question is worked out from the earlier questions, answers and readings alone. The build also refuses any call from the examiner's modules, including those for his theory, into the mind.
- Every reading above zero has a chain of associations back to the secret, made of links that you had at that question, and its links' gaps account for the reading exactly. No chain is stronger than the reading.
- An answer never changes an earlier reading, or the record of your mind that explains it.
- An answer adds one link, among the things that were found in it and a word of the question, and changes no other. Those things end up within that link's gap of each other.
- The examiner stops after thirteen questions, and each part of his theory rests on a jump in the transcript.

## What's only tested
- Finding the things in an answer, and guessing whether each is a person, a place or an implement. It goes by word lists and the words around it, so he will sometimes ask about a verb.
- Which jumps he follows, which of them he puts in his theory, and that each ending can be reached.
- All that's printed, including the wording of the report and of the chains.
- That the game finishes without a crash, on generated input, on invalid bytes and on answers of 20,000 words.
