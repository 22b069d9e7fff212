# Reviews

## 2027-01-08, at 1688e4b
Three bugs: two labels that point to the wrong side, and a build that misses its time. Nothing wrong
was ever sent. Counts and costs are 1 unless they're given.

### Bugs, worst first
**1. A fitted label points to the wrong side if an emoji or a symbol touches an earlier word.**
- Input: "🔥north gate is burning", "reinforcements north bridge", "reinforcements north gate" and
  "retreat". Ask for `fitted_label(16)` at the first prompt, whose split is 2.
- Right: "reinforcements north g", whole and too wide. The first phrase has "north g" from the start
  of a word, since NOTES.md says that "a word starts after anything that isn't a letter". See rule 6.
- Got: "north g", with words left out. A player who wants the first phrase sees "…north g…" and goes
  later, but it's earlier. The same happens with `<north gate> is open` or `go->north gate` first.
  With "🔥 north gate is burning" or "[north gate] is open", the label rightly stays whole.

**2. A label is set apart just by the kind of Japanese wave dash.**
- Input: "よろしく〜おつかれ", with U+301C, and "よろしく～おねがい", with U+FF5E. The two marks look
  the same, and which one gets typed depends on the keyboard.
- Right: the label "よろしく～おね", as when both phrases have the same mark. NOTES.md says that
  punctuation never sets a label apart. Its exception for twins outside Latin, Cyrillic and Greek
  reads as being about letters. If it's meant to cover marks too, this is a gap and not a bug.
- Got: "よろしく～", shortened. The earlier phrase seems to start that way too, against rule 6.

**3. 3,000 phrases with two limits can take over 10 seconds to build.**
- Input: "p0" to "p2999". The first and last have 100 uses, and the rest have none. Position 0 has a
  limit of 32, and position 2,998 a limit of 2. Earlier costs 1, and later 65,535.
- Right: within 10 seconds, as NOTES.md promises for any limits. README.md calls 3 to 7.5 seconds
  close to the worst case.
- Got: 10.7 to 12.4 s in three runs, on an otherwise idle machine that builds the README's worst row
  in 4.4 s. A later cost of 300 took 8.5 to 12.6 s, and of 3 took 7.1 to 7.6 s. So it's a small
  miss, and was only seen at unusual costs.

### For the owner to decide
These are gaps that could hurt a player, though most are deliberate.
- **A fitted label is no guide word.** Take "ally spotted at the west gate", "enemy spotted at the
  north bridge", "enemy spotted at the north gate" and "sniper spotted at the east gate". At width 16
  the first prompt is "…at the north g…", so a player who goes by the alphabet takes the wrong side
  for both west and east. In a sorted list of 3,000 made-up commands, 73 fitted labels hid words that
  not every phrase in play starts with, and 2,107 phrases had one on their route whose hidden words
  weren't their own. The whole labels guided every phrase rightly.
- **Some labels stay whole, though the ticket would fit them.** Change the first phrase above to
  "ally spotted at the north gate", and "enemy spotted at the north g" has to scroll. In the list of
  3,000, only 9 labels scrolled, but one was at the first prompt, which comes before every phrase.
- **Fitting can cut a number that's written with spaces.** "give 5 000 gold to Ann" and "give 5 000
  gold to Bob" give "…000 gold to B…" at width 13. That follows the ticket.
- **Fitting can drop an opening direction mark** and keep the closing one, so a label that mixes
  Hebrew and English may be drawn in another order.
- **Other look-alikes set a label apart.** "go -> left" and "go → low" give "go →…", and "❤ you"
  and "♥ that" give "♥…".
- **A blank phrase gives a blank label,** as at both choices of "a", "" and " ".
- **Stet has no target for a microcontroller or any 32-bit processor** (`stet doc LOW-LEVEL`). Such a
  controller needs its own reader, and now its own fitting, which the bytes don't hold.

### What else was tried, and was right
All of it went through a separate program that added the package as the README says.
- 6,000 lists of up to 15 phrases, with many ties and extreme counts, costs and limits, against a
  search of every split in Python: totals, routes, ties and 1,906 refusals. A reader written from
  layout.stet got the same shapes, phrases and checksums. Every prompt was backed up to.
- 212,366 fitted labels against a model of the ticket and NOTES.md, with repeats, blanks, runs of
  spaces, accents and Cyrillic. Labels in Hindi, Japanese, Arabic digits and emoji were read by hand.
- A million damaged trees with mended checksums. The 118,480 that opened were played through and
  fitted. Bytes that were cut short or given twice were refused.
- 65,535 phrases at the largest count, with each one sent; 65,536 phrases; refusals that need 33 and
  34; the edges of `Limit.of`, `Width.of` and `Effort.of`; the README's examples, and the demo.
- 60 mixes of counts, costs and limits for 3,000 phrases. All took under 0.5 GB, and all but one, of
  the kind in bug 3, under 10 seconds.
