// Laws about several presses. This file is only here for its proofs, and users can't import it.

import ./picker { Input, Outcome, Picker, Prompt }

// The whole picker is restored, and not just its prompt, so this holds for any number of steps
// back.
pub fn choose_then_back_up(edit picker: Picker, input: Input) {
  require picker.prompt() is :choose(_), input is :earlier | :later
  claim identical(picker, old picker) and picker.prompt() == (old picker).prompt()

  _ = picker.press(input)
  _ = picker.press(:back)
}

// A choice keeps just the phrases on the side that was chosen.
pub fn choose(edit picker: Picker, input: Input) {
  claim if (old picker).prompt() is :choose(choice) {
    match input {
      :earlier => offers(picker.prompt(), choice.first, choice.split)
      :later => offers(picker.prompt(), choice.split, choice.end)
      :back | :confirm => true
    }
  }

  _ = picker.press(input)
}

// Any phrase in any tree can be sent, by choosing its side each time.
pub fn send_phrase(edit picker: Picker, position: Size) -> Outcome {
  require picker.is_at_start(), position < picker.tree.size()
  claim result is :send(pick)
    and pick.position == position
    and pick.text == (old picker).tree.phrase(position)
  claim terminates

  spec var first = 0
  spec var end = picker.tree.size()
  while picker.prompt() is :choose(choice) {
    invariant offers(picker.prompt(), first, end) and first <= position < end
    decreases end - first

    if position < choice.split {
      choose(edit picker, :earlier)
      spec end = choice.split
    } else {
      choose(edit picker, :later)
      spec first = choice.split
    }
  }

  picker.press(:confirm)
}

// Whether the phrases that are still in play are those at first..end.
spec fn offers(prompt: Prompt, first: Int, end: Int) -> Bool {
  match prompt {
    :choose(choice) => choice.first == first and choice.end == end
    :confirm(pick) => pick.position == first and end == first + 1
  }
}
