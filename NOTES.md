# Notes

## Open questions about the spec
- **How do two switches back up and confirm?** The package takes four inputs, and the controller
  maps breaths to them, such as a long sip to back up and a long puff to confirm. Neither counts
  toward a tree's effort: every phrase takes one confirmation, and no rate of mistakes is given.
- **May the package decide which switch means "earlier"?** It doesn't. The caller says, and it's the
  same at every prompt, so that new counts never reverse a player's habits.
- **Is the list in dictionary order?** It needn't be. Any order is kept, and labels work for both.
- **Should a label allow for a font or a language?** It doesn't, which limits rule 6. "I" and "l",
  "O" and "0", and twins outside Latin, Cyrillic and Greek count as different. And a label can seem
  to sort earlier than it does, as a Cyrillic "А" does after "Heal", or the "c" of the Czech "chata"
  after "hrad". The alternative is whole phrases, which a controller can already show.
- **Must tens of thousands of phrases build on an ordinary computer?** The spec says thousands, and
  5,000 took at most 350 MB. But `build` accepts 65,535, which can need over 50 GB, and running out
  isn't a `BuildError`. The alternatives are a lower limit, or a leaner search with new proofs.
- **What language is the controller written in?** This assumes Stet, which only builds for 64-bit
  processors. Nothing is exported to C, so a microcontroller needs its own reader of layout.stet's
  format, which the proofs wouldn't cover.
- **Should blank or repeated phrases be refused?** They aren't, though a player can't tell them apart
  by their text.

## Rules that must always hold
1. My phrases stay in the order that I gave.
2. No other tree that keeps that order would cost me less effort in all.
3. I can reach every phrase, even one that I've never used.
4. Backing up gives me exactly the prompt that I had before.
5. Nothing is sent until I confirm it, and what's sent is what I was shown.
6. A shortened label never points me to the wrong side.
7. Damaged bytes never crash or hang my controller.

## Other rules
- Of the trees with the least weighted effort, it picks one with the least effort to reach every
  phrase once. So unused phrases are no deeper in all than they have to be. Ties after that go to
  the earliest split, and the same input gives the same bytes until Stet's Unicode tables change.
- After a phrase is sent, the picker is back at the first prompt, and backing up doesn't unsend it.
- An input that means nothing is ignored: backing up at the first prompt, confirming at a choice, or
  choosing at a confirmation.
- A list of one phrase has no choices, but the phrase still has to be confirmed.
- Phrases are stored exactly as given, even if they're empty or repeated. A label can't tell repeats
  apart, or phrases that look the same, but the positions in a prompt and in a sent phrase do.
- A label never stops inside a character that a person sees, or at a space that has more after it.
  If it reaches a number, it takes all of that and the next letter, as in "wait 30 s".
- A label is never set apart just by case, accents, skin tone, spaces, punctuation, an invisible
  character, a ligature or wide form of the same letters, or a Cyrillic or Greek twin such as "С"
  for "C". If nothing shorter sets it apart, it's the whole phrase. The vowel signs of Hindi and
  Thai count as accents.
- A label keeps its phrase's direction marks, and may stop before the one that closes them.
