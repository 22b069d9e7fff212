# phrasetree
Lets a player reach thousands of commands and chat phrases with two breath switches, for the least
effort. Give it the phrases in order, how often each is used and what each switch costs. It finds
the best tree of earlier-or-later choices, and packs it into bytes for a controller to step through.

Add it to a program with `stet add PATH_TO_THIS_FOLDER local/phrasetree`.

```stet
import local/phrasetree { Costs, Phrase, Picker, Tree }

fn main() {
  // On a computer. A sip means "earlier", and a puff, which is three times as hard, means "later".
  phrases = [
    Phrase { text: "go", uses: 10 },
    Phrase { text: "heal", uses: 2 },
    Phrase { text: "help", uses: 0 },
  ]
  bytes = phrasetree.build(phrases, Costs { earlier: 1, later: 3 }).bytes

  // On the controller.
  var picker = Picker.new(Tree.open(bytes))
  for input in [phrasetree.Input.earlier, :back, :later, :earlier, :confirm] {
    match picker.prompt() {
      :choose(choice) => Console.print("Before [{choice.label}], or from there on?")
      :confirm(pick) => Console.print("Send [{pick.text}]?")
    }

    if picker.press(input) is :send(pick) { Console.print("Sent: {pick.text}") }  // Sent: heal
  }
}
```

To try it from a keyboard, build the demo with `stet build demo/main.stet -o tmp/demo`, and run
`tmp/demo`.

| Call | What it does |
|-|-|
| `build(phrases, costs)` | Returns the `bytes` and their `total_effort`. It takes 1 to 65,535 phrases, and costs from 1 to 65,535 in any unit. |
| `Tree.open(bytes)` | Checks the bytes, and borrows them. It fails if they're damaged. |
| `tree.size()`, `tree.phrase(position)` | Read the list back. |
| `Picker.new(tree)` | Starts at the first prompt. A picker has a fixed size, however deep the tree is. |
| `picker.prompt()` | Says what to show: a choice, or a phrase to confirm. |
| `picker.press(input)` | Takes `:earlier`, `:later`, `:back` or `:confirm`, and returns `:moved`, `:ignored` or `:send(pick)`. |

Your controller decides which breaths mean `:back` and `:confirm`, such as a long sip and a long puff.

**Labels.** A choice's label is the start of the first phrase on its later side: just enough that no
phrase on its earlier side starts the same way. In a sorted list it reads like a dictionary's guide
word. In any other order the player has to know the list, so you may want to show all of
`picker.tree.phrase(choice.split)`.

## Size and speed
The bytes hold each phrase's text once, and about three bytes more for each phrase, of which the
shape takes two bits. layout.stet describes the format. These are from bench/main.stet, on one core
of a server, with a few phrases used far more than the rest.

| Phrases | Bytes besides the text | `build` | `open` | A press |
|-:|-:|-:|-:|-:|
| 1,000 | 2,761 | 6 ms | 0.02 ms | 0.3 µs |
| 5,000 | 15,011 | 0.15 s, in 40 MB | 0.1 ms | 0.9 µs |
| 65,535 | 229,384 | 33 s, in 3.6 GB | 1 ms | 8 µs |

A build's time and memory grow with the square of the list, so do it on a computer. The worst case
that we know is a first phrase that's used more than all the rest together. That takes 0.7 s and
170 MB for 5,000 phrases, 11 s and 2.5 GB for 20,000, and would need about 26 GB for 65,535.

## What's proved
These hold for any bytes that `Tree.open` accepts (picker.stet and proved.stet).
- Every phrase in the tree can be reached from the first prompt, and sent.
- A choice keeps just the phrases before its split, or just the rest, in the tree's order.
- Backing up after a choice restores the whole picker, and so exactly the previous prompt.
- A phrase is sent when its prompt is confirmed, and at no other time. It's the one that was shown.

Whatever the bytes are, opening them, prompting and pressing never panic, hang or use the heap. And
`build` refuses only a list that's empty or too long.

## What's only tested
- No other order-keeping tree takes less effort. The search is compared with every possible tree for
  up to 7 phrases, and with a plain search for up to 70. At 5,000 it's compared with the answer for
  equal counts, and with its own answer for a list's mirror image.
- `build` finishes, and writes bytes that open, with that tree and the given phrases in their order.
- A player who goes by the labels alone finds every phrase, in a list with no repeats.
- Bytes with a flipped bit, or that are cut short, are refused.

## What's checked at run time
A cost that's out of range, or a position past the end in `tree.phrase`, is the caller's mistake, and
panics. Test a cost from outside with `phrasetree.Effort.of(n)`.
