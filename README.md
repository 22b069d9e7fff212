# phrasetree
This package lets a player who has only two switches, such as a sip and a puff, pick from thousands
of commands and chat phrases with the least effort.

You give it the phrases in order, how often each is used, and what each switch costs. It finds the
best tree of earlier-or-later choices, and packs that tree into bytes. A controller then steps
through the bytes. Each choice narrows the list, until one phrase is left for the player to confirm.

## Build a tree and step through it
Add the package to your program with `stet add PATH_TO_THIS_FOLDER local/phrasetree`. In this
example, the player takes a wrong turn, backs up, and sends "heal".

```stet
import local/phrasetree { Costs, Input, Phrase, Picker, Tree }

fn main() {
  // On a computer. A sip means "earlier", and a puff, which is three times as hard, means "later".
  phrases = [
    Phrase { text: "go", uses: 10 },
    Phrase { text: "heal", uses: 2 },
    Phrase { text: "help", uses: 0 },
  ]
  bytes = phrasetree.build(phrases, Costs { earlier: 1, later: 3 }).bytes

  // On the controller, which only needs the bytes.
  var picker = Picker.new(Tree.open(bytes))
  for input in [Input.earlier, :back, :later, :earlier, :confirm] {
    match picker.prompt() {
      :choose(choice) => {
        ellipsis = if choice.is_shortened { "…" } else { "" }
        Console.print("Before [{choice.label}{ellipsis}], or from there on? {input.name}")
      }
      :confirm(pick) => Console.print("Send [{pick.text}]? {input.name}")
    }

    if picker.press(input) is :send(pick) { Console.print("Sent: {pick.text}") }
  }
}
```

It prints each prompt, and the player's answer:

```text
Before [h…], or from there on? earlier
Send [go]? back
Before [h…], or from there on? later
Before [hel…], or from there on? earlier
Send [heal]? confirm
Sent: heal
```

The phrases that the player can still pick without backing up are *in play*. At the first prompt,
that's all of them. A choice divides those into an earlier side and a later side, and its *label*
shows where the later side starts. Your controller decides which breaths mean `:back` and
`:confirm`, such as a long sip and a long puff.

To try it from a keyboard, run `stet build demo/main.stet -o tmp/demo` here, and then `tmp/demo`.

| Call | What it does |
|-|-|
| `build(phrases, costs, list_limit)` | It returns the `bytes` and their `total_effort`. It takes 1 to 65,535 phrases, and costs from 1 to 65,535 in any unit. The limit is optional. |
| `Tree.open(bytes)` | It checks the bytes and borrows them, or fails if they're damaged. |
| `tree.size()`, `tree.phrase(position)` | These read the list back. |
| `Picker.new(tree)` | It starts at the first prompt. A picker has a fixed size, however deep the tree is. |
| `picker.prompt()` | It says what to show, which is a choice or a phrase to confirm. |
| `picker.press(input)` | It takes `:earlier`, `:later`, `:back` or `:confirm`, and returns `:moved`, `:ignored` or `:send(pick)`. |
| `picker.fitted_label(width)` | It returns a choice's label for a display of 1 to 255 characters, or none at a confirmation. |
| `Route.new(tree, position)` | It yields the `:earlier` and `:later` presses that lead from the first prompt to that phrase's confirmation. It has a fixed size too. |

A cost, a width or a limit that's out of range is the caller's mistake, and panics. So does a
position past the end of the list. Test a number from outside with `phrasetree.Effort.of(n)` for a
cost, `phrasetree.Width.of(n)`, or `phrasetree.Limit.of(n) else …`. Don't leave out that `else`,
since `none` means no limit.

The package exports nothing to other languages, so a controller that doesn't run Stet needs its own
reader. layout.stet describes the format.

## Labels
A label is the start of the first phrase on the later side. It has just enough of that phrase that
none on the earlier side starts the same way, or all of it if nothing shorter will do. In a sorted
list, it reads like a dictionary's guide word. In any other order, or with several alphabets, the
player has to know the list, so you may want to show all of `picker.tree.phrase(choice.split)`.

Always show whether a label `is_shortened`. In the list "gather", "go left", "go", the phrase
"go left" is on the later side of "go…", but on the earlier side of "go".

Phrases are compared by their *base letters*, which are the letters, digits, emoji and symbols that
a player can be sure to tell apart. Base letters leave out case, accents, spaces and punctuation, so
"Go, Léa!" has the same ones as "go lea". None of those differences is enough to set a label apart.
"The fine points of labels", below, has the details.

## Limits and routes
The phrase that matters most may never have been used, so the best tree may bury it. A *limit*, from
0 to 32, is the most choices that may come before a phrase's confirmation. Give one to any phrase,
or to the whole list. If a phrase has both, the smaller holds, and if it has neither, it may lie at
any depth. A phrase's *route* is the presses that reach it, which a player can learn by heart.

```stet
import local/phrasetree { Costs, Phrase, Route, Tree }

fn main() {
  phrases = [
    Phrase { text: "attack", uses: 40 },
    Phrase { text: "defend", uses: 20 },
    Phrase { text: "go", uses: 10 },
    Phrase { text: "help me", uses: 0, limit: 2 },
    Phrase { text: "reload", uses: 5 },
    Phrase { text: "yes", uses: 30 },
  ]
  costs = Costs { earlier: 1, later: 3 }
  packed = phrasetree.build(phrases, costs, list_limit: 3) catch :unmet_limit(unmet) {
    Console.print("[{phrases[unmet.position].text}] needs a limit of {unmet.needs}")
    return
  }

  // The presses to learn for "help me": later, and then earlier.
  for input in Route.new(Tree.open(packed.bytes), 3) { Console.print(input.name) }
}
```

`build` finds the best of the trees that meet every limit, and never relaxes one. If there's no such
tree, it fails with `:unmet_limit`. The `position` is the earliest phrase whose limit can't be met
together with those before it, even if the later phrases had no limit, not even the list's. `needs`
is the least limit that could be met there. That may be 33 or 34, and then an earlier limit has to
give way. Once that phrase is mended, a later limit may be refused.

New counts or limits can change any route, so show the player the urgent ones after each build.

## A narrow display
At any choice, `picker.fitted_label(width)` leaves out as few whole words from the label's front as
will make it fit. It works on any opened tree, and doesn't move the picker.

```stet
import local/phrasetree { Costs, Phrase, Picker, Tree }

fn main() {
  phrases = [
    Phrase { text: "enemy spotted at the north bridge", uses: 1 },
    Phrase { text: "enemy spotted at the north gate", uses: 1 },
  ]
  bytes = phrasetree.build(phrases, Costs { earlier: 1, later: 1 }).bytes
  picker = Picker.new(Tree.open(bytes))
  if picker.prompt() is :choose(choice) and picker.fitted_label(16) is some(fitted) {
    front = if fitted.has_words_left_out { "…" } else { "" }
    back = if choice.is_shortened { "…" } else { "" }
    action = if fitted.is_too_wide { "Scroll" } else { "Show" }
    Console.print("{action} [{front}{fitted.text}{back}]")  // Show […at the north g…]
  }
}
```

Each Unicode code point counts as one character, and the "…" marks are yours to draw. Only ordinary
spaces divide a label's words. Always show whether a label `has_words_left_out`. Every phrase in
play starts with the missing words, so the player compares what's left with the rest of the phrase
that they want.

The last word is never cut or left out. If it doesn't fit, the label `is_too_wide`, and has to
scroll. A label is also too wide, and is given whole, if leaving out its words could mislead in
either of two ways:
1. **It would hide a difference.** Some phrase in play, on either side, doesn't start with exactly
   the text that would go, spaces and all. Above, "scout the east gate" would be such a phrase. The
   label stays whole even if fewer words could safely go.
2. **It would point to the earlier side.** A phrase on that side has the base letters of what would
   be left, from the start of any of its words. Above, "…at the north g…" would seem to mean "enemy
   spotted and ally at the north gate". If the label is a whole phrase, only a phrase that ends that
   way counts. If what's left has no base letters, every phrase does.

## The fine points of labels
Besides case, accents, spaces and punctuation, base letters leave out skin tones and invisible
characters. A ligature or a wide form counts as its plain letters, "Æ" counts as "ae", and "Ə" as
"e". The vowel signs of Hindi and Thai count as accents. "〜", "～" and "~" are all punctuation, but
an emoji or a symbol such as "<" or "+" is a base letter, and can set a label apart.

A *twin* is a letter that has the same shape as one in another alphabet, and counts as that letter.
These are the twins, in both upper and lower case:

| Alphabet | Its letters | Count as |
|-|-|-|
| Cyrillic | А В С Е Н Һ І Ӏ Ј К М О Р Ѕ Т Х У Ү Ӕ Ә | the Latin A B C E H H I I J K M O P S T X Y Y Æ Ə |
| Greek | Α Β Ε Η Ι Κ Μ Ν Ο Ρ Τ Χ Υ Ζ | the Latin A B E H I K M N O P T X Y Z |
| Greek | Γ Π Φ | the Cyrillic Г П Ф |

A twin with an accent, such as "Ӛ", is a twin too. So are the raised forms of "ә", "ү" and "ӏ"
(U+1E04B, U+1E04F and U+1E050).

A label never stops inside a character, or at a space that has more after it. If it reaches a
number, it takes all of that number and the next letter, as in "wait 30 s".

### What labels can't know
The package knows no fonts or languages, so a label can still mislead in these ways:
- Look-alikes that aren't listed above count as different. That goes for "I" and "l", for "O" and
  "0", and for "❤" and "♥".
- A label can seem to sort earlier than it does, as a Cyrillic "А" does after "Heal", or the "c" of
  the Czech "chata" after "hrad".
- A character is one of Unicode's default graphemes, so a label may stop inside a joined letter in
  Kannada, Sinhala or Bengali.
- Only digits make a number, so a label may stop inside a Roman or Chinese numeral. Fitting may cut
  a number that's written with spaces.
- Fitting doesn't see where a word starts inside unspaced Chinese or Japanese.
- A label keeps its phrase's direction marks, but may stop before the one that closes them. Fitting
  leaves a mark out with its word, so a fitted label may have only the closing one.
- A label can't tell apart phrases that are repeated, or that look the same. The positions in a
  prompt and in a sent phrase can.

A tree keeps the labels that it was packed with, so build it again to get a newer version's. They're
always fitted by the controller's version.

## What's proved
These hold for any list, any costs and any limits. The claims are on `build` in phrasetree.stet, and
in proved.stet.
- `build` finishes without a panic, if it has the memory, and refuses only a list that's empty or
  too long, or whose limits no order-keeping tree meets.
- A refusal of limits names the earliest phrase whose limit can't be met with those before it, and
  the least limit that this phrase could have instead.
- The bytes open, and hold just the given phrases, in their order. Each one can be sent, whatever
  its count is.
- A player who presses a phrase's route makes no more choices than its limit, or than the list's.
- No other order-keeping tree that meets the limits takes less total effort than the one in those
  bytes. If another takes the same, it takes no less to reach every phrase once. outline.stet defines
  a tree, its effort and what meets a limit, and shares no code with the search.
- `total_effort` is what a player's choices cost, if they reach each phrase as often as it's used.
- At every choice, the label is the first phrase on the later side, or a start of it. If it's
  shortened, no phrase on the earlier side starts with it.
- If the list is sorted by its bytes, so that "Z" comes before "a", and has no repeats, a phrase
  that's still in play sorts before the label just when it's on the earlier side. So it is with a
  fitted label, and the rest of the phrase after the words that it hides.

These hold for any bytes that `Tree.open` accepts. The claims are in picker.stet, fit.stet and
proved.stet.
- Every phrase in the tree can be reached from the first prompt, and sent.
- Pressing a phrase's route from the first prompt leads to its confirmation, with no press ignored.
- A choice keeps just the phrases before its split, or just the rest, in the tree's order.
- Backing up after a choice restores the whole picker, and so exactly the previous prompt.
- An input that means nothing at its prompt changes nothing, and no other is ignored.
- A phrase is sent when its prompt is confirmed, and at no other time. It's the one that was shown.
- Every choice has a fitted label, and no confirmation does. A label that fits is given as it is.
- A fitted label is the prompt's label, or the end of it from the start of a word. It says truly
  whether words were left out, and whether it's too wide.
- Every phrase that's still in play starts with exactly the text that a fitted label hides.
- If a shortened label loses words, no phrase on the earlier side has what's left, at its start or
  after a space. If a label that's a whole phrase loses words, none ends with the words that are
  left, but one may have them elsewhere: "…left" can be shown with "go left now" on the earlier side.
- A label loses as few words as will make it fit, or all but the last if that's still too wide. It
  stays whole instead just when that would mislead in one of the two ways in "A narrow display".

Whatever the bytes are, opening them, prompting, fitting and pressing never panic, hang or use the
heap. Nor does a route to one of their phrases. `Tree.open` doesn't check that a tree from another
writer is the best one, or has helpful labels. The bytes don't record the limits.

The proofs about labels compare both bytes and base letters, but they take each character's base
letters as given. It isn't proved that those match what a player sees, and they don't always.

## What's only tested
- Base letters leave out the differences that are listed above. Every Unicode character is tried in
  its other cases and forms.
- Fitting finds the same base letters without the heap, and takes each emoji or symbol as a word of
  its own. Every Unicode character is tried for its letters, and every symbol for its word.
- A label is no longer than it has to be, and doesn't stop at a space or inside a character that a
  person sees. The proofs would allow every label to be a whole phrase.
- A label shows the whole of any number that it reaches, so it also guides a player through a list
  that's in numeric order.
- Ties that remain go to the earliest split. test/every_split.stet compares whole trees with those
  of a search that skips nothing, for up to 2,000 phrases. test/every_split_within.stet does the same
  with limits, for up to 100.
- Limits that the tree would meet anyway change no byte.
- The messages of `BuildError` and `OpenError` say what went wrong.
- The bytes are laid out as layout.stet describes, which matters if you write your own reader. The
  proofs only show that this package's reader and writer agree.
- Bytes with a flipped bit, or that are cut short, are refused.
- A build of 3,000 phrases takes under 10 seconds and 1 GB, whatever its limits are.
  test/two_hard_builds.stet checks two of the slowest, and slow/all_hard_mixes.stet, which is run by
  hand, checks 72. Otherwise, time and memory are only measured.

Beside the proofs, test/real_lists.stet builds lists of up to 65,535 phrases or 17 MB of text, visits
every prompt by its label, fits that label, backs up to it, and sends every phrase.
test/full_size_within.stet presses every route of 3,000 phrases with limits, and times a refusal of
65,535.

## Size and speed
The bytes hold each phrase's text once, and about three bytes more for each phrase, of which the
shape takes two bits. These figures are from bench/main.stet, on one core of a server, with a few
phrases used far more than the rest, and costs of 2 for the earlier switch and 5 for the later.

| Phrases | Bytes besides the text | `build` | `open` | A press |
|-:|-:|-:|-:|-:|
| 1,000 | 2,761 | 6 ms | 0.02 ms | 0.3 µs |
| 5,000 | 15,011 | 0.15 s, in 40 MB | 0.1 ms | 0.9 µs |
| 65,535 | 229,384 | 33 s, in 3.6 GB | 1 ms | 8 µs |

A build's time and memory grow with the square of the list, so do it on a computer. It takes much
more if the earlier switch is the harder one, or if the most used phrases come first.

| Costs, earlier and later | The most used phrases | 5,000 phrases | 20,000 phrases | 65,535, estimated |
|-|-|-:|-:|-:|
| 5 and 2 | are scattered | 0.3 s, in 140 MB | 5 s, in 1.8 GB | 20 GB |
| 2 and 5 | come first | 0.6 s, in 210 MB | 9 s, in 3.3 GB | 36 GB |
| 5 and 2 | come first | 0.8 s, in 330 MB | 11 s, in 5.1 GB | 55 GB |

Limits add next to nothing if the tree that you'd get without them meets them. A refusal takes
milliseconds, however long the list is. Otherwise there's another search for each depth up to the
largest limit. The slowest lists that were found have a limit of 32, and much-used phrases at both
ends. For those, 3,000 phrases took from 3 to 7 seconds on a busy machine, and under 0.5 GB.

| Limits | Costs | 3,000 phrases | 5,000 | 10,000 | 20,000 | 65,535, estimated |
|-|-|-:|-:|-:|-:|-:|
| 4 on one phrase | 2 and 5 | 0.4 s, in 190 MB | 1 s, in 510 MB | 6 s, in 2.1 GB | 20 s, in 8.4 GB | 90 GB |
| 16 on the list | 2 and 5 | 0.7 s, in 220 MB | 1.6 s, in 590 MB | 8 s, in 2.2 GB | 25 s, in 8.2 GB | 90 GB |
| 32 on every 100th | 300 and 1 | 2.5 s, in 430 MB | 8 s, in 1.1 GB | 21 s, in 4.4 GB | not measured | 190 GB |

Running out of memory stops the program, and isn't a `BuildError`.

The time for a press is an average. Backing up takes longer the deeper the prompt is: 2 ms at the
bottom of a chain of 5,000 choices, which costs of 1 and 65,535 can give.

Leaving words out of a label reads every phrase in play, so ask once for each prompt. In
bench/fitting.stet, where nearly all are on the earlier side, that took 1.4 ms for 3,005 phrases, and
30 ms for 65,535. A last word that has thousands of hyphens, emoji or symbols can take seconds.
Calling `fitted_label` adds about 120 KB to a controller's program, mostly Unicode tables. A program
that never calls it is no larger or slower.

## Working on the package
`stet prove --thorough` checks the proofs, and `stet test --thorough --scripts` runs all the tests.
NOTES.md has the rules that any change has to keep.

| Job | Files |
|-|-|
| What callers see, and the shared types | phrasetree.stet, types.stet |
| Finding the best tree | limit_check.stet, search.stet, layers.stet, grid.stet |
| Shortening labels and packing | labels.stet, base_letters.stet, pack.stet, layout.stet |
| Stepping through the bytes | tree.stet, shape.stet, cursor.stet, picker.stet, route.stet |
| Fitting a label | fit.stet, words.stet, base_letter_table.stet |
| Definitions, laws and lemmas for the proofs | outline.stet, proved.stet, proofs/ |
