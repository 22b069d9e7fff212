# Reviews

## 2027-01-08, at 1688e4b
Three bugs: two labels that point to the wrong side, and a build that misses its time. Nothing wrong
was ever sent. Counts and costs are 1 unless they're given.

### Bugs, worst first
**1. A fitted label points to the wrong side if an emoji or a symbol touches an earlier word.**
- Input: "🔥north gate is burning", "reinforcements north bridge", "reinforcements north gate" and
  "retreat". Ask for `fitted_label(16)` at the first prompt, whose split is 2.
- Right: "reinforcements north g", whole and too wide. The first phrase has "north g" from the start
  of a word, since NOTES.md says that "a word starts after anything that isn't a letter". See rule 6.
- Got: "north g", with words left out. A player who wants the first phrase sees "…north g…" and goes
  later, but it's earlier. The same happens with `<north gate> is open` or `go->north gate` first.
  With "🔥 north gate is burning" or "[north gate] is open", the label rightly stays whole.

**2. A label is set apart just by the kind of Japanese wave dash.**
- Input: "よろしく〜おつかれ", with U+301C, and "よろしく～おねがい", with U+FF5E. The two marks look
  the same, and which one gets typed depends on the keyboard.
- Right: the label "よろしく～おね", as when both phrases have the same mark. NOTES.md says that
  punctuation never sets a label apart. Its exception for twins outside Latin, Cyrillic and Greek
  reads as being about letters. If it's meant to cover marks too, this is a gap and not a bug.
- Got: "よろしく～", shortened. The earlier phrase seems to start that way too, against rule 6.

**3. 3,000 phrases with two limits can take over 10 seconds to build.**
- Input: "p0" to "p2999". The first and last have 100 uses, and the rest have none. Position 0 has a
  limit of 32, and position 2,998 a limit of 2. Earlier costs 1, and later 65,535.
- Right: within 10 seconds, as NOTES.md promises for any limits. README.md calls 3 to 7.5 seconds
  close to the worst case.
- Got: 10.7 to 12.4 s in three runs, on an otherwise idle machine that builds the README's worst row
  in 4.4 s. A later cost of 300 took 8.5 to 12.6 s, and of 3 took 7.1 to 7.6 s. So it's a small
  miss, and was only seen at unusual costs.

### For the owner to decide
These are gaps that could hurt a player, though most are deliberate.
- **A fitted label is no guide word.** Take "ally spotted at the west gate", "enemy spotted at the
  north bridge", "enemy spotted at the north gate" and "sniper spotted at the east gate". At width 16
  the first prompt is "…at the north g…", so a player who goes by the alphabet takes the wrong side
  for both west and east. In a sorted list of 3,000 made-up commands, 73 fitted labels hid words that
  not every phrase in play starts with, and 2,107 phrases had one on their route whose hidden words
  weren't their own. The whole labels guided every phrase rightly.
- **Some labels stay whole, though the ticket would fit them.** Change the first phrase above to
  "ally spotted at the north gate", and "enemy spotted at the north g" has to scroll. In the list of
  3,000, only 9 labels scrolled, but one was at the first prompt, which comes before every phrase.
- **Fitting can cut a number that's written with spaces.** "give 5 000 gold to Ann" and "give 5 000
  gold to Bob" give "…000 gold to B…" at width 13. That follows the ticket.
- **Fitting can drop an opening direction mark** and keep the closing one, so a label that mixes
  Hebrew and English may be drawn in another order.
- **Other look-alikes set a label apart.** "go -> left" and "go → low" give "go →…", and "❤ you"
  and "♥ that" give "♥…".
- **A blank phrase gives a blank label,** as at both choices of "a", "" and " ".
- **Stet has no target for a microcontroller or any 32-bit processor** (`stet doc LOW-LEVEL`). Such a
  controller needs its own reader, and now its own fitting, which the bytes don't hold.

### What else was tried, and was right
All of it went through a separate program that added the package as the README says.
- 6,000 lists of up to 15 phrases, with many ties and extreme counts, costs and limits, against a
  search of every split in Python: totals, routes, ties and 1,906 refusals. A reader written from
  layout.stet got the same shapes, phrases and checksums. Every prompt was backed up to.
- 212,366 fitted labels against a model of the ticket and NOTES.md, with repeats, blanks, runs of
  spaces, accents and Cyrillic. Labels in Hindi, Japanese, Arabic digits and emoji were read by hand.
- A million damaged trees with mended checksums. The 118,480 that opened were played through and
  fitted. Bytes that were cut short or given twice were refused.
- 65,535 phrases at the largest count, with each one sent; 65,536 phrases; refusals that need 33 and
  34; the edges of `Limit.of`, `Width.of` and `Effort.of`; the README's examples, and the demo.
- 60 mixes of counts, costs and limits for 3,000 phrases. All took under 0.5 GB, and all but one, of
  the kind in bug 3, under 10 seconds.

## 2027-01-08, a second look, at cde35c5
The code is the same as above, so that review's bugs are still open. There are two more, both in
labels, and neither touches an English list. Nothing wrong was ever sent. Counts and costs are 1
unless they're given, and each label is the first prompt's.

### Bugs, worst first
**4. Some Cyrillic twins of Latin letters set a label apart, so it points to the wrong side.**
- Input: "Yes", and the Kazakh "Үйге қайт", whose first letter is U+04AE.
- Right: the label "Үй", as the Russian "У" gives "Уй". NOTES.md says that a label is never set
  apart just by a Cyrillic twin, and only excepts twins outside Latin, Cyrillic and Greek.
- Got: "Ү", shortened. A player who wants "Yes" sees "Ү…" and goes later, against rule 6.
- The same happens with these, where the code point is the later phrase's twin:
  "хIан" and "хӀун" (U+04C0, which is often typed as a Latin "I") give "хӀ…";
  "хæдзар" and "хӕрзбон" (U+04D5) give "хӕ…"; "heal" and "һәм" (U+04BB) give "һ…";
  and "Əla" and "Әрине" (U+04D8) give "Ә…".

**5. A label stops inside a joined letter in Kannada, Sinhala and Bengali.**
- Input: the Kannada "ಇಲ್ಲ" (no) and "ಕ್ಷಮಿಸಿ" (sorry).
- Right: the label "ಕ್ಷ", which is written as one character. NOTES.md and README.md say that a label
  never stops inside a character that a person sees. The Hindi "प्रा" and Telugu "ప్రా" stay whole.
- Got: "ಕ್", shortened, a shape that the player won't find in that phrase.
- The Sinhala "නවතින්න" and "ප්‍රහාරය" give "ප්" and a dangling U+200D, for "ප්‍ර". The Bengali "না"
  and "অ্যাটাক" give "অ্", for "অ্যা". The cuts are at Unicode's default grapheme boundaries, so if
  that's all the rule means, this is a gap. I saw the code points, and didn't draw them in a font.

### More on bug 3
Its input also misses 10 seconds at the ordinary costs of 1 and 3. Four runs took 7.0, 10.2, 12.9
and 13.0 s. This machine's times vary a lot, but it built the README's 6 s row in 5.7 to 6.4 s. Of
32 mixes of counts and limits at costs of 1 and 3, or 3 and 1, four took over 10 s, and all took
under 0.5 GB.

### For the owner to decide
- **A Roman or Chinese numeral is cut short.** "go to act VIII" and "go to act IX" give "go to act
  I…", so a player who goes by the numbers takes the later side for VIII. "武器十九" and "武器二十"
  give "武器二…". README.md says that a label is "never part of a number", but that's only so for
  digits.
- **Fitting doesn't see where a Chinese or Japanese word starts.** Take "敌人在北门",
  "请求队友立即增援 北桥附近", "请求队友立即增援 北门附近" and "撤退". Width 8 gives "…北门…" (north gate),
  though the first phrase has that word and is on the earlier side. It follows NOTES.md, but does
  the harm of bug 1, with no emoji or symbol in it.
- **Phrases that differ only by a sign, a point or an emoticon aren't fitted.** After "set camera
  pitch to -10", the label "set camera pitch to 10" scrolls at width 16, though "…pitch to 10" would
  tell them apart as well as the whole does. So it is with "1.5" and "15", and with ":(" and ":)".
- **How an accent is stored decides whether a label scrolls.** "réapprovisionnement nord" and
  "réapprovisionnement avant" give "…a…" at width 16. If "é" is an "e" and U+0301, the label stays
  whole and too wide.
- **More look-alikes set a label apart.** "turn 90° left" and "turn 90º right" give "turn 90º…", and
  "zoom 2x in" and "zoom 2×out" give "zoom 2×…". "regroup", and "reload" with a pasted U+FFFC in
  front, give a label of just that placeholder.
- **Repeated words slow fitting.** With 3,000 phrases that are "ha " 80 times and then a number, the
  slowest `fitted_label` took 44 ms at width 16, and 0.44 s at width 200. Real text took at most 4.2 ms.

### What else was tried, and was right
All of it went through separate programs that added the package.
- Real text: programs' translated messages in 171 locales, as lists of up to 3,000 phrases, with
  300,262 choices. No shortened label stopped at a space or a digit, or inside one of Perl's
  graphemes. Of the 38,997 labels that were wider than 16, all were fitted as the ticket says but
  for 1,843, which NOTES.md's rule keeps whole.
- Older versions. For 171 lists of up to 800 of those phrases, the bytes are the same as before
  fitting (ee12f6c) and before limits (4dcd6b7). Trees that the first version packed (5f64fb8) open,
  have the same choices, and can be fitted.
- A controller that never fits a label has the same size, and runs the same number of instructions,
  as before the ticket.
- A controller that was built as a C library, as WebAssembly and as JavaScript gave the same fitted
  labels and sent phrases for all 171 trees, with a step back and a stray confirmation at each
  choice. The C one read from read-only memory that ended at an unreadable page. Its header gives
  its own stack as under 6 KB.
- Replacing a tree's bytes while a picker uses them doesn't compile.
- Phrases with 100,000 flags, accents, joiners, digits, spaces or words each built and were fitted
  within a second. Keycaps, joined emoji, NUL and CR LF gave the right labels.
