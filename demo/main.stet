// Picks phrases with keys in place of breaths. Type one or more of them, and then Enter.

import io
import phrasetree { Costs, Input, Phrase, Picker, Prompt, Tree }

const usage_counts = [
  ("Attack", 40),
  ("Behind you", 12),
  ("Cover me", 30),
  ("Fall back", 9),
  ("Follow me", 14),
  ("Good game", 6),
  ("Good luck", 3),
  ("Heal me", 120),
  ("Hold here", 8),
  ("I need a break", 0),
  ("Nice shot", 11),
  ("No", 25),
  ("Regroup", 5),
  ("Reload", 200),
  ("Thanks", 22),
  ("Yes", 35),
]

table input_of(key: u8) -> Input? {
  's'  => :earlier
  'p'  => :later
  'S'  => :back
  'P'  => :confirm
  else => none
}

fn show(prompt: Prompt) {
  match prompt {
    :choose(choice) => {
      label = if choice.is_shortened { "{choice.label}…" } else { "{choice.label}" }
      Console.print("Before [{label}] (s), or from there on (p)?")
    }
    :confirm(pick) => Console.print("Send [{pick.text}] (P), or back up (S)?")
  }
}

fn main() {
  // This part would run on a computer. A puff is twice as hard as a sip for this player.
  phrases = usage_counts.map(((text, uses)) => Phrase { text, uses: u32(uses) })
  bytes = phrasetree.build(phrases, Costs { earlier: 1, later: 2 }).bytes
  Console.print(phrases.map(phrase => phrase.text).join(", "))
  Console.print("s is a sip, p is a puff, and S and P are long ones.")

  // And this part on the controller, which only has the bytes.
  var picker = Picker.new(Tree.open(bytes))
  show(picker.prompt())
  while io.read_stdin_chunk() is some(keys) {
    for key in keys {
      input = input_of(key) else continue
      if picker.press(input) is :send(pick) { Console.print("Sent: {pick.text}") }
      show(picker.prompt())
    }
  }
}
