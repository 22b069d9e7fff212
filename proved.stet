// Laws about several calls. This file is only here for its proofs, and users can't import it.

import ./labels
import ./pack
import ./phrasetree { Choice, Costs, FittedLabel, Input, Limit, Phrase, Route, Tree, Width }
import ./picker { Outcome, Picker, Prompt, choice_is_in_tree }
import ./words

// The whole picker is restored, and not just its prompt, so this holds for any number of steps
// back.
pub fn choose_then_back_up(edit picker: Picker, input: Input) {
  require picker.prompt() is :choose(_), input is :earlier | :later
  claim identical(picker, old picker) and picker.prompt() == (old picker).prompt()

  _ = picker.press(input)
  _ = picker.press(:back)
}

// A choice keeps just the phrases on the side that was chosen.
pub fn choose(edit picker: Picker, input: Input) {
  claim if (old picker).prompt() is :choose(choice) {
    match input {
      :earlier => offers(picker.prompt(), choice.first, choice.split)
      :later => offers(picker.prompt(), choice.split, choice.end)
      :back | :confirm => true
    }
  }

  _ = picker.press(input)
}

// Any phrase in any tree can be sent, by choosing its side each time.
pub fn send_phrase(edit picker: Picker, position: Size) -> Outcome {
  require picker.is_at_start(), position < picker.tree.size()
  claim result is :send(pick)
    and pick.position == position
    and pick.text == (old picker).tree.phrase(position)
  claim terminates

  spec var first = 0
  spec var end = picker.tree.size()
  while picker.prompt() is :choose(choice) {
    invariant offers(picker.prompt(), first, end) and first <= position < end
    decreases end - first

    if position < choice.split {
      choose(edit picker, :earlier)
      spec end = choice.split
    } else {
      choose(edit picker, :later)
      spec first = choice.split
    }
  }

  picker.press(:confirm)
}

// A choice leads to that side of the tree whose effort `build` reports.
fn choose_side(edit picker: Picker, input: Input) {
  proved require picker.prompt() is :choose(_) and input is :earlier | :later
  claim (old picker).prompt() is :choose(choice)
    and (old picker).outline() is :choice(earlier, later)
    and earlier.size() == choice.split - choice.first
    and picker.outline() == if input is :earlier { earlier } else { later }

  choose(edit picker, input)
}

// The presses that a player really makes to reach a phrase cost what that tree says they do.
pub fn effort_to_reach(tree: Tree, position: Size, costs: Costs) -> Int {
  require position < tree.size()
  claim result == tree.outline().effort_to(position, costs)
  claim never panics
  claim terminates

  var picker = Picker.new(tree), effort = 0
  spec var first = 0
  spec var end = tree.size()
  while picker.prompt() is :choose(choice) {
    invariant offers(picker.prompt(), first, end) and first <= position < end
    invariant effort + picker.outline().effort_to(position - first, costs)
      == tree.outline().effort_to(position, costs)
    invariant 0 <= effort <= 65_535 * (tree.size() - (end - first))
    decreases end - first

    if position < choice.split {
      choose_side(edit picker, :earlier)
      effort += costs.earlier
      spec end = choice.split
    } else {
      choose_side(edit picker, :later)
      effort += costs.later
      spec first = choice.split
    }
  }

  effort
}

// Pressing a phrase's route from the first prompt leads to its confirmation, with no press ignored.
// Returns that prompt, and the number of choices that were made.
pub fn press_route(take tree: Tree, position: Size) -> (Prompt, Int) {
  require position < tree.size()
  claim result.0 is :confirm(pick)
    and pick.position == position
    and pick.text == tree.phrase(position)
  claim result.1 == tree.outline().choices_to(position)
  claim never panics
  claim never allocates
  claim terminates

  var picker = Picker.new(tree), route = Route.new(tree, position), choices = 0
  spec var first = 0
  spec var end = tree.size()
  while route.next() is some(input) {
    invariant identical(picker.tree, tree)
    invariant offers(picker.prompt(), first, end) and first <= position < end
    invariant route.remaining() == picker.outline().route_to(position - first)
    invariant choices + route.remaining().size == tree.outline().choices_to(position)
    invariant 0 <= choices <= tree.size() - (end - first)
    decreases end - first

    :choose(choice) = picker.prompt() else never
    choose_side(edit picker, input)
    choices += 1
    spec first = if input is :later { choice.split } else { first }
    spec end = if input is :earlier { choice.split } else { end }
  }

  (picker.prompt(), choices)
}

// From end to end: any phrase of any list can be sent, as it was given, whatever its count is.
// Only limits can keep the list from building.
pub fn build_and_send(phrases: [Phrase], costs: Costs, list_limit: Limit?, position: Size) -> Bool {
  require position < phrases.size <= 65_535
  claim if list_limit is none and phrases.all(phrase => phrase.limit is none) { succeeds }
  claim if succeeds { result } else { fails phrasetree.BuildError(:unmet_limit(_)) }

  bytes = phrasetree.build(phrases, costs, list_limit).bytes
  var picker = Picker.new(Tree.open(bytes))
  send_phrase(edit picker, position) is :send(pick)
    and pick.position == position
    and pick.text == phrases[position].text
}

// From end to end: a player never makes more choices than a phrase's limit, or than the list's.
pub fn build_and_count(phrases: [Phrase], costs: Costs, list_limit: Limit?, position: Size) -> Int {
  require position < phrases.size
  claim if succeeds and phrases[position].limit is some(most) { result <= most }
  claim if succeeds and list_limit is some(most) { result <= most }

  bytes = phrasetree.build(phrases, costs, list_limit).bytes
  press_route(Tree.open(bytes), position).1
}

// At any prompt of a tree that `build` made, the label is the first phrase on the later side, or a
// start of it that no phrase on the earlier side has, or seems to have.
pub proof fn label_points_to_its_side(picker: Picker, choice: Choice) {
  spec tree = picker.tree

  require pack.has_clear_labels(tree), picker.prompt() == :choose(choice)

  claim tree.phrase(choice.split).starts_with(choice.label)
  claim choice.is_shortened == (choice.label != tree.phrase(choice.split))
  claim if choice.is_shortened {
    every position in choice.first..choice.split {
      not tree.phrase(position).starts_with(choice.label)
        and not labels.seems_to_start_with(tree.phrase(position), choice.label)
    }
  }

  choice_is_in_tree(picker, choice)
  prove every position in choice.first..choice.split {
    if tree.phrase(position).starts_with(choice.label) {
      labels.seems_to_start_with(tree.phrase(position), choice.label)
    }
  } by {
    labels.true_start_is_seen(tree.phrase(position), choice.label)
  }
}

// If its phrases are sorted and none is repeated, a player who compares the one that they want with
// the label, as with a dictionary's guide word, never takes the wrong side.
pub proof fn label_is_a_guide_word(picker: Picker, choice: Choice, wanted: Size) {
  spec tree = picker.tree

  require pack.has_clear_labels(tree), picker.prompt() == :choose(choice)
  require choice.first <= wanted < choice.end
  require every j in 0..tree.size() {
    every i in 0..j { tree.phrase(i) < tree.phrase(j) }
  }

  claim (tree.phrase(wanted) < choice.label) == (wanted < choice.split)

  label_points_to_its_side(picker, choice)
}

// In any tree, whatever phrase a player could still pick starts with all that a fitted label hides.
pub proof fn fitted_label_hides_nothing_that_matters(
  picker: Picker,
  width: Width,
  choice: Choice,
  fitted: FittedLabel,
  wanted: Size,
) {
  require picker.prompt() == :choose(choice), choice.first <= wanted < choice.end
  require picker.fitted_label(width) == fitted

  claim picker.tree.phrase(wanted)
    .starts_with(choice.label.bytes[..choice.label.size - fitted.text.size])
}

// So a fitted label is still a guide word, for a player who skips those words of their own phrase.
pub proof fn fitted_label_is_a_guide_word(
  picker: Picker,
  width: Width,
  choice: Choice,
  fitted: FittedLabel,
  wanted: Size,
) {
  spec tree = picker.tree

  require pack.has_clear_labels(tree), picker.prompt() == :choose(choice)
  require picker.fitted_label(width) == fitted, choice.first <= wanted < choice.end
  require every j in 0..tree.size() {
    every i in 0..j { tree.phrase(i) < tree.phrase(j) }
  }

  spec hidden = choice.label.size - fitted.text.size

  claim hidden <= tree.phrase(wanted).size
    and (tree.phrase(wanted).bytes[hidden..] < fitted.text.bytes) == (wanted < choice.split)

  label_is_a_guide_word(picker, choice, wanted)

  // The phrase and the label start alike, so what follows decides their order.
  fitted_label_hides_nothing_that_matters(picker, width, choice, fitted, wanted)
  less_past(tree.phrase(wanted), choice.label, hidden)
}

// In any tree, a player who finds what's left of a label in the phrase that they want, from the
// start of one of its words, is right to go later.
pub proof fn fitted_label_points_to_its_side(
  picker: Picker,
  width: Width,
  choice: Choice,
  fitted: FittedLabel,
  wanted: Size,
  at: Size,
) {
  require picker.prompt() == :choose(choice), choice.first <= wanted < choice.end
  require picker.fitted_label(width) == fitted, fitted.has_words_left_out

  spec phrase = picker.tree.phrase(wanted)

  require at <= phrase.size and (at == 0 or phrase[at - 1] == ' ')
  require if choice.is_shortened {
    phrase.bytes[at..].starts_with(fitted.text)
  } else {
    phrase.bytes[at..] == fitted.text
  }

  claim wanted >= choice.split

  words.true_words_are_seen(phrase, at, fitted.text, not choice.is_shortened)
}

// Whether the phrases that are still in play are those at first..end.
spec fn offers(prompt: Prompt, first: Int, end: Int) -> Bool {
  match prompt {
    :choose(choice) => choice.first == first and choice.end == end
    :confirm(pick) => pick.position == first and end == first + 1
  }
}
