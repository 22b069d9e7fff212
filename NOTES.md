# Notes

## Rules that must always hold
1. My phrases stay in the order that I gave.
2. No other tree that keeps my order and meets my limits would cost me less effort in all.
3. I can reach every phrase, even one that I've never used.
4. Backing up gives me exactly the prompt that I had before.
5. Nothing is sent until I confirm it, and what's sent is what I was shown.
6. A shortened label never points me to the wrong side.
7. Damaged bytes never crash or hang my controller.
8. No phrase ever takes me more choices than its limit, and I'm refused only if no order-keeping
   tree meets my limits.
9. Pressing a phrase's route from the first prompt brings me to that phrase's confirmation.
10. A label that already fits is shown just as it is.
11. A fitted label is always the prompt's label, or the end of it from the start of a word.
12. The words that a fitted label hides are the first words of every phrase that I could still pick.

## Other rules
- Of the trees that meet the limits with the least weighted effort, it picks one with the least
  effort to reach every phrase once. So unused phrases are no deeper in all than they have to be.
  Ties after that go to the earliest split, and the same input gives the same bytes until Stet's
  Unicode tables change.
- A limit is the most choices from the first prompt to a phrase's confirmation, from 0 to 32. Either
  switch counts as one. If a phrase and its list both have a limit, the smaller holds, and a phrase
  with neither may lie at any depth.
- Limits that can't be met are refused within a second, and are never relaxed. The refusal names the
  earliest phrase whose limit can't be met with those before it, even if the phrases after it had
  none, not even the list's. It also gives the least limit that would pass that test, even over 32.
- An empty or overlong list is refused for that, whatever its limits are.
- 3,000 phrases, with any limits, build within 10 seconds and 1 GB.
- A route has only the earlier and later presses, and not the confirmation. It needs no heap.
- Backing up and confirming cost nothing, and don't count toward a limit.
- The caller says which switch means "earlier". It's the same at every prompt, so new counts never
  reverse a player's habits.
- Nothing is exported to other languages, so a controller that doesn't run Stet needs its own reader.
- After a phrase is sent, the picker is back at the first prompt, and backing up doesn't unsend it.
- An input that means nothing is ignored: backing up at the first prompt, confirming at a choice, or
  choosing at a confirmation.
- A list of one phrase has no choices, but the phrase still has to be confirmed.
- Phrases are stored exactly as given, even if they're empty or repeated. A label can't tell repeats
  apart, or phrases that look the same, but the positions in a prompt and in a sent phrase do.
- A label never stops inside one of Unicode's default graphemes, or at a space that has more after
  it. If it reaches a number, it takes all of that and the next letter, as in "wait 30 s".
- A label is never set apart just by case, accents, skin tone, spaces, punctuation, an invisible
  character, a ligature or wide form of the same letters, or a Cyrillic or Greek twin that
  README.md lists. If nothing shorter sets it apart, it's the whole phrase. The vowel signs of Hindi
  and Thai count as accents. "Æ" and its twin count as "ae", and "Ə" and its twin as "e".
- A label keeps its phrase's direction marks, and may stop before the one that closes them.
- A label allows for no font or language, which limits rule 6. "I" and "l", "O" and "0", and any
  twins that README.md doesn't list count as different. And a label can seem to sort earlier than it
  does, as a Cyrillic "А" does after "Heal", or the "c" of the Czech "chata" after "hrad".
- A label can be fitted to a width of 1 to 255 code points, not counting any "…". It loses as few
  whole words from its front as will make it fit, and always keeps the last. Only ordinary spaces
  divide words. Fitting needs no heap, doesn't move the picker, and gives nothing at a confirmation.
- Spaces at the end of a label stay with its last word, and count toward its width. Those at its
  start only go with a word: at a width of 4, " go l" gives "l", and " left" is too wide.
- Words are left out only if every phrase in play, on both sides, starts with exactly the text that
  would go, spaces and all. Otherwise the label is whole and too wide, even if fewer words could go.
- No words are left out if a phrase on the earlier side seems to have what would be left, from the
  start of any of its words. They're compared as labels are, and there a word starts after anything
  that isn't a letter or a digit. If the label is a whole phrase, only a phrase that ends that way
  counts. Nor are any left out if what's left would have no letters.
- In that search, each emoji or symbol is a word of its own. So is a mark such as "①" or "½", and a
  private-use or unassigned character. A word may also start inside an emoji of several code points,
  which can only keep a label whole.
- A direction mark is left out with its word, so a fitted label may have only the one that closes it.
