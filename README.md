# phrasetree
Lets a player reach thousands of commands and chat phrases with two breath switches, for the least
effort. Give it the phrases in order, how often each is used and what each switch costs. It finds
the best tree of earlier-or-later choices, and packs it into bytes for a controller to step through.

Add it to a program with `stet add PATH_TO_THIS_FOLDER local/phrasetree`.

```stet
import local/phrasetree { Costs, Phrase, Picker, Tree }

fn main() {
  // On a computer. A sip means "earlier", and a puff, which is three times as hard, means "later".
  phrases = [
    Phrase { text: "go", uses: 10 },
    Phrase { text: "heal", uses: 2 },
    Phrase { text: "help", uses: 0 },
  ]
  bytes = phrasetree.build(phrases, Costs { earlier: 1, later: 3 }).bytes

  // On the controller.
  var picker = Picker.new(Tree.open(bytes))
  for input in [phrasetree.Input.earlier, :back, :later, :earlier, :confirm] {
    match picker.prompt() {
      :choose(choice) => {
        ellipsis = if choice.is_shortened { "…" } else { "" }
        Console.print("Before [{choice.label}{ellipsis}], or from there on?")
      }
      :confirm(pick) => Console.print("Send [{pick.text}]?")
    }

    if picker.press(input) is :send(pick) { Console.print("Sent: {pick.text}") }  // Sent: heal
  }
}
```

To try it from a keyboard, build the demo with `stet build demo/main.stet -o tmp/demo`, and run
`tmp/demo`.

| Call | What it does |
|-|-|
| `build(phrases, costs, list_limit)` | Returns the `bytes` and their `total_effort`. It takes 1 to 65,535 phrases, and costs from 1 to 65,535 in any unit. Limits are optional. |
| `Tree.open(bytes)` | Checks the bytes, and borrows them. It fails if they're damaged. |
| `tree.size()`, `tree.phrase(position)` | Read the list back. |
| `Picker.new(tree)` | Starts at the first prompt. A picker has a fixed size, however deep the tree is. |
| `picker.prompt()` | Says what to show: a choice, or a phrase to confirm. |
| `picker.fitted_label(width)` | Returns a choice's label for a display of 1 to 255 characters, or none at a confirmation. |
| `picker.press(input)` | Takes `:earlier`, `:later`, `:back` or `:confirm`, and returns `:moved`, `:ignored` or `:send(pick)`. |
| `Route.new(tree, position)` | Yields the `:earlier` and `:later` presses from the first prompt to that phrase's confirmation. It has a fixed size too. |

Your controller decides which breaths mean `:back` and `:confirm`, such as a long sip and a long puff.

**Labels.** A choice's label is the start of the first phrase on its later side: just enough that no
phrase on its earlier side starts the same way, and never part of a number in digits. In a sorted
list it reads like a dictionary's guide word. In any other order, or with several alphabets, the
player has to know the list, so you may want to show all of `picker.tree.phrase(choice.split)`.

Always show whether a label `is_shortened`. In the list "gather", "go left", "go", the phrase
"go left" is on the later side of "go…", but on the earlier side of "go".

A label is never set apart just by case, accents, spaces, punctuation or a twin from another
alphabet. "〜", "～" and "~" are all punctuation. These are the twins, in upper and lower case:

| Alphabet | Its letters | Count as |
|-|-|-|
| Cyrillic | А В С Е Н Һ І Ӏ Ј К М О Р Ѕ Т Х У Ү Ӕ Ә | the Latin A B C E H H I I J K M O P S T X Y Y Æ Ə |
| Greek | Α Β Ε Η Ι Κ Μ Ν Ο Ρ Τ Χ Υ Ζ | the Latin A B E H I K M N O P T X Y Z |
| Greek | Γ Π Φ | the Cyrillic Г П Ф |

A twin with an accent, such as "Ӛ", is a twin too. So are the raised forms of "ә", "ү" and "ӏ"
(U+1E04B, U+1E04F and U+1E050).

## A narrow display
At any choice, `picker.fitted_label(width)` leaves out as few whole words from the label's front as
will make it fit. It needs no heap, works on any opened tree, and doesn't move the picker.

```stet
import local/phrasetree { Costs, Phrase, Picker, Tree }

fn main() {
  phrases = [
    Phrase { text: "enemy spotted at the north bridge", uses: 1 },
    Phrase { text: "enemy spotted at the north gate", uses: 1 },
  ]
  bytes = phrasetree.build(phrases, Costs { earlier: 1, later: 1 }).bytes
  picker = Picker.new(Tree.open(bytes))
  if picker.prompt() is :choose(choice) and picker.fitted_label(16) is some(fitted) {
    front = if fitted.has_words_left_out { "…" } else { "" }
    back = if choice.is_shortened { "…" } else { "" }
    action = if fitted.is_too_wide { "Scroll" } else { "Show" }
    Console.print("{action} [{front}{fitted.text}{back}]")  // Show […at the north g…]
  }
}
```

Each Unicode code point counts as one character, and the "…" marks are yours to draw. Only ordinary
spaces divide words. A label `is_too_wide`, and has to scroll, in three cases:
- Its last word doesn't fit. That word is never cut or left out.
- Some phrase in play, on either side, doesn't start with exactly the text that would go, spaces and
  all. The label is then given whole, as it would be above with "scout the east gate" in play.
- What's left would point to the wrong side, so the label is given whole. If "enemy spotted and ally
  at the north gate" were on the earlier side above, "…at the north g…" would seem to mean that.
  An emoji or a symbol in that phrase counts as a word of its own, so "🔥at the north gate" would too.

Always show whether a label `has_words_left_out`. Every phrase in play starts with the missing words,
so the player compares what's left with the rest of the phrase that they want.

## What labels can't know
The package can't know every font and language, so a label can still mislead in these ways.
- Look-alikes that aren't listed above, such as "❤" and "♥", count as different.
- A character is one of Unicode's default graphemes, so a label may stop inside a joined letter in
  Kannada, Sinhala or Bengali.
- Only digits make a number, and not Roman or Chinese numerals. Fitting may cut a number that's
  written with spaces.
- Fitting doesn't see where a word starts inside unspaced Chinese or Japanese.

A tree keeps the labels that it was packed with, so build it again to get a newer version's. They're
always fitted by the controller's version.

## Limits and routes
The phrase that matters most may never have been used, so the best tree may bury it. A limit, from 0
to 32, is the most choices that may come before a phrase's confirmation. Give one to any phrase, or
to the whole list. If a phrase has both, the smaller holds.

```stet
import local/phrasetree { Costs, Phrase, Route, Tree }

fn main() {
  phrases = [
    Phrase { text: "attack", uses: 40 },
    Phrase { text: "defend", uses: 20 },
    Phrase { text: "go", uses: 10 },
    Phrase { text: "help me", uses: 0, limit: 2 },
    Phrase { text: "reload", uses: 5 },
    Phrase { text: "yes", uses: 30 },
  ]
  costs = Costs { earlier: 1, later: 3 }
  packed = phrasetree.build(phrases, costs, list_limit: 3) catch :unmet_limit(unmet) {
    Console.print("[{phrases[unmet.position].text}] needs a limit of {unmet.needs}")
    return
  }

  // The presses to learn for "help me": later, and then earlier.
  for input in Route.new(Tree.open(packed.bytes), 3) { Console.print(input.name) }
}
```

`build` finds the best of the trees that meet every limit. If there's none, it fails with
`:unmet_limit`. Its `position` is the earliest phrase whose limit can't be met together with those
before it, even if the later phrases had none. Its `needs` is the least limit that could be. That may
be 33 or 34, and then an earlier limit has to give way. Once it's mended, a later limit may be refused.

New counts or limits can change any route, so show the player the urgent ones after each build.

## Size and speed
The bytes hold each phrase's text once, and about three bytes more for each phrase, of which the
shape takes two bits. layout.stet describes the format. These are from bench/main.stet, on one core
of a server, with a few phrases used far more than the rest, and costs of 2 for the earlier switch
and 5 for the later.

| Phrases | Bytes besides the text | `build` | `open` | A press |
|-:|-:|-:|-:|-:|
| 1,000 | 2,761 | 6 ms | 0.02 ms | 0.3 µs |
| 5,000 | 15,011 | 0.15 s, in 40 MB | 0.1 ms | 0.9 µs |
| 65,535 | 229,384 | 33 s, in 3.6 GB | 1 ms | 8 µs |

A build's time and memory grow with the square of the list, so do it on a computer. It takes much
more if the earlier switch is the harder one, or if the most used phrases come first.

| Costs, earlier and later | The most used phrases | 5,000 phrases | 20,000 phrases | 65,535, estimated |
|-|-|-:|-:|-:|
| 5 and 2 | are scattered | 0.3 s, in 140 MB | 5 s, in 1.8 GB | 20 GB |
| 2 and 5 | come first | 0.6 s, in 210 MB | 9 s, in 3.3 GB | 36 GB |
| 5 and 2 | come first | 0.8 s, in 330 MB | 11 s, in 5.1 GB | 55 GB |

Limits add next to nothing if the tree that you'd get without them meets them. A refusal takes
milliseconds, however long the list is. Otherwise there's another search for each depth up to the
largest limit. The slowest lists that were found have a limit of 32, and much-used phrases at both
ends. For those, 3,000 phrases took from 3 to 7 seconds on a busy machine, and under 0.5 GB.

| Limits | Costs | 3,000 phrases | 5,000 | 10,000 | 20,000 | 65,535, estimated |
|-|-|-:|-:|-:|-:|-:|
| 4 on one phrase | 2 and 5 | 0.4 s, in 190 MB | 1 s, in 510 MB | 6 s, in 2.1 GB | 20 s, in 8.4 GB | 90 GB |
| 16 on the list | 2 and 5 | 0.7 s, in 220 MB | 1.6 s, in 590 MB | 8 s, in 2.2 GB | 25 s, in 8.2 GB | 90 GB |
| 32 on every 100th | 300 and 1 | 2.5 s, in 430 MB | 8 s, in 1.1 GB | 21 s, in 4.4 GB | not measured | 190 GB |

Running out of memory stops the program, and isn't a `BuildError`.

The time for a press is an average. Backing up takes longer the deeper the prompt is: 2 ms at the
bottom of a chain of 5,000 choices, which costs of 1 and 65,535 can give.

Leaving words out of a label reads every phrase in play, so ask once for each prompt. In
bench/fitting.stet, where nearly all are on the earlier side, that took 1.4 ms for 3,005 phrases, and
30 ms for 65,535. A last word that has thousands of hyphens, emoji or symbols can take seconds.
Calling `fitted_label` adds about 120 KB to a controller's program, mostly Unicode tables. A program
that never calls it is no larger or slower.

## What's proved
**For any list, any costs and any limits** (`build` in phrasetree.stet, and proved.stet):
- `build` finishes without a panic, if it has the memory, and refuses only a list that's empty or
  too long, or whose limits no order-keeping tree meets.
- A refusal of limits names the earliest phrase whose limit can't be met with those before it, and
  the least limit that this phrase could have instead.
- Its bytes open, and hold just the given phrases, in their order. Each one can be sent, whatever
  its count is.
- A player who presses a phrase's route makes no more choices than its limit, or than the list's.
- No other order-keeping tree that meets the limits takes less total effort than the one in those
  bytes. If another takes the same, it takes no less to reach every phrase once. outline.stet defines
  a tree, its effort and what meets a limit, and shares no code with the search.
- `total_effort` is what a player's choices cost, if they reach each phrase as often as it's used.
- At every choice, the label is the first phrase on the later side, or a start of it. If it's
  shortened, no phrase on the earlier side starts with it.
- If the list is sorted by its bytes, so that "Z" comes before "a", and has no repeats, a phrase
  that's still in play sorts before the label just when it's on the earlier side. So it is with a
  fitted label, and the rest of the phrase after the words that it hides.

**For any bytes that `Tree.open` accepts** (picker.stet and proved.stet):
- Every phrase in the tree can be reached from the first prompt, and sent.
- Pressing a phrase's route from the first prompt leads to its confirmation, with no press ignored.
- A choice keeps just the phrases before its split, or just the rest, in the tree's order.
- Backing up after a choice restores the whole picker, and so exactly the previous prompt.
- An input that means nothing at its prompt changes nothing, and no other is ignored.
- A phrase is sent when its prompt is confirmed, and at no other time. It's the one that was shown.
- Every choice has a fitted label, and no confirmation does. A label that fits is given as it is.
- A fitted label is the prompt's label, or the end of it from the start of a word. It says truly
  whether words were left out, and whether it's too wide.
- Every phrase that's still in play starts with exactly the text that a fitted label hides.
- If a shortened label loses words, no phrase on the earlier side has what's left, at its start or
  after a space. If a label that's a whole phrase loses words, none ends with the words that are
  left, but one may have them elsewhere: "…left" can be shown with "go left now" on the earlier side.
- A label loses as few words as will make it fit, or all but the last if that's still too wide
  (fit.stet). But it stays whole if a phrase in play doesn't start with those words, if an earlier
  one has what's left, as above or in its base letters, or if what's left has no base letters.

**Where the proofs about labels stop.** A label differs from the earlier phrases, as above, both in
its bytes and in its *base letters*, which leave out case, accents, spaces and punctuation. It isn't
proved that base letters match what a player sees, and they don't always. An emoji, or a symbol such
as "<" or "+", counts as a letter, so it can set a label apart. "What labels can't know" has the
known limits.

Whatever the bytes are, opening them, prompting, fitting and pressing never panic, hang or use the
heap. Nor does a route to one of their phrases. `Tree.open` doesn't check that a tree from another
writer is the best one, or has helpful labels. The bytes don't record the limits.

## What's only tested
- Base letters leave out the differences that NOTES.md lists. Every Unicode character is tried in
  its other cases and forms.
- Fitting finds the same base letters without the heap, and takes each emoji or symbol as a word of
  its own. Every Unicode character is tried for its letters, and every symbol for its word.
- A label is no longer than it has to be, and doesn't stop at a space or inside a character that a
  person sees. The proofs would allow every label to be a whole phrase.
- A label shows the whole of any number that it reaches, so it also guides a player through a list
  that's in numeric order.
- Ties that remain go to the earliest split. test/every_split.stet compares whole trees with those
  of a search that skips nothing, for up to 2,000 phrases. test/every_split_within.stet does the same
  with limits, for up to 100.
- Limits that the tree would meet anyway change no byte.
- A refusal's message gives its two numbers.
- The bytes are laid out as layout.stet describes, which matters if you write your own reader. The
  proofs only show that this package's reader and writer agree.
- Bytes with a flipped bit, or that are cut short, are refused.

Beside the proofs, test/real_lists.stet builds lists of up to 65,535 phrases or 17 MB of text, visits
every prompt by its label, fits that label, backs up to it, and sends every phrase.
test/full_size_within.stet presses every route of 3,000 phrases with limits, and times a refusal of
65,535. test/two_hard_builds.stet holds two of the slowest builds of 3,000 phrases to 10 seconds and
1 GB, and slow/all_hard_mixes.stet, which is run by hand, does so for 72 mixes. That limit isn't proved,
and otherwise time and memory are only measured.

## What's checked at run time
A cost, a width or a limit that's out of range, or a position past the end in `tree.phrase` or
`Route.new`, is the caller's mistake, and panics. Test a cost from outside with
`phrasetree.Effort.of(n)`, a width with `phrasetree.Width.of(n)`, and a limit with
`phrasetree.Limit.of(n) else …`. Don't leave out the `else`, since `none` means no limit.
