# Notes

## Rules that must always hold
1. My phrases stay in the order that I gave.
2. No other tree that keeps my order and meets my limits would cost me less effort in all.
3. I can reach every phrase, even one that I've never used, by pressing its route from the first
   prompt.
4. Backing up gives me exactly the prompt that I had before.
5. Nothing is sent until I confirm it, and what's sent is what I was shown.
6. A shortened label never points me to the wrong side. README.md lists what labels can't know.
7. Damaged bytes never crash or hang my controller.
8. No phrase ever takes me more choices than its limit, and I'm refused only if no order-keeping
   tree meets my limits.
9. A fitted label is the prompt's whole label if that fits. Otherwise it's that label or the end of
   it from the start of a word, and the words that it hides are the first words of every phrase that
   I could still pick.

## Other rules
- The same input gives the same bytes, until Stet's Unicode tables change.
- Phrases are stored exactly as given, even if they're empty or repeated.
- Either switch counts as one choice toward a limit. Backing up and confirming don't count, and cost
  nothing.
- Limits that can't be met are refused within a second. An empty or overlong list is refused for
  that, whatever its limits are.
- The caller says which switch means "earlier". It's the same at every prompt, so new counts never
  reverse a player's habits.
- A list of one phrase has no choices, but the phrase still has to be confirmed.
- After a phrase is sent, the picker is back at the first prompt, and backing up doesn't unsend it.
- The inputs that mean nothing, and are ignored, are backing up at the first prompt, confirming at a
  choice, and choosing at a confirmation.
- In fitting, spaces at the end of a label stay with its last word, and count toward its width. Those
  at its start only go with a word: at a width of 4, " go l" gives "l", and " left" is too wide.
- When fitting looks for what's left of a label in an earlier phrase, a word starts after anything
  that isn't a letter or a digit. Each emoji or symbol is a word of its own, and so is a mark such as
  "①" or "½", and a private-use or unassigned character. A word may also start inside an emoji of
  several code points, which can only keep a label whole.
