// Steps through a packed tree, one press at a time.

must not panic

import ./cursor { Cursor }
import ./fit { FittedLabel, Width }
import ./outline { Outline }
import ./tree { Tree }
import ./types { Choice, Fork, Input }

pub type Prompt = choose(Choice) | confirm(Pick)

// A phrase, and its position in the list.
pub data Pick { position: Size, text: Str }

pub type Outcome = moved | ignored | send(Pick)

pub type Picker { pub readonly tree: Tree, cursor: Cursor }
  claim identical(@cursor.shape, @tree.shape)

pub fn Picker.new(take tree: Tree) -> Picker {
  claim result.is_at_start() and identical(result.tree, tree)
  claim never allocates

  Picker { tree, cursor: Cursor.new(tree.shape) }
}

pub fn Picker.is_at_start(self) -> Bool { @cursor.is_at_root() }

// The part of the tree that's still in play.
internal spec fn Picker.outline(self) -> Outline { @cursor.shape.outline(@cursor.node) }

pub fn Picker.prompt(self) -> Prompt {
  claim match result {
    :choose(choice) => choice.first < choice.split < choice.end <= @tree.size()
    :confirm(pick) => pick.position < @tree.size() and pick.text == @tree.phrase(pick.position)
  }

  claim never allocates
  claim terminates

  node = @cursor.node
  if not node.is_fork() {
    return :confirm(Pick { position: node.first, text: @tree.phrase(node.first) })
  }

  split = @cursor.shape.split(node)
  label = @tree.label(split)
  is_shortened = label.size < @tree.phrase(split).size
  :choose(Choice { label, is_shortened, first: node.first, split, end: node.end })
}

// Returns this choice's label for a display of that width, or none at a confirmation. It stays
// whole unless every phrase in play starts with the words that would go, and what's left wouldn't
// point to a phrase on the earlier side.
pub fn Picker.fitted_label(self, width: Width) -> FittedLabel? {
  claim (result is none) == (@prompt() is :confirm(_))
  claim if @prompt() is :choose(choice) and result is some(fitted) {
    fit.is_end_of(fitted, choice.label, width)
      and (if choice.label.char_count() <= width { fitted.text == choice.label })
      and (if fitted.has_words_left_out { not fit.could_mislead(choice, @tree, fitted.text) })
  }

  // Nothing else keeps a label from being fitted.
  claim if @prompt() is :choose(choice) and result is some(fitted) {
    fitted == fit.to_width(choice.label, width)
      or (fitted.text == choice.label
        and fit.could_mislead(choice, @tree, fit.to_width(choice.label, width).text))
  }

  claim never allocates
  claim terminates

  :choose(choice) = @prompt() else return none
  fit.label_of(choice, @tree, width)
}

// An input that means nothing at this prompt is ignored, so one breath too many does no harm. After
// a phrase is sent, the picker is back at the start.
pub fn Picker.press(edit self, input: Input) -> Outcome {
  spec shown = (old self).prompt()

  // A phrase is sent just when it's confirmed, and it's the one that was shown.
  claim (result is :send(_)) == (input == :confirm and shown is :confirm(_))
  claim if result is :send(pick) { shown == :confirm(pick) and @is_at_start() }

  // A stray breath changes nothing, and no other is ignored.
  claim (result is :ignored) == match input {
    :earlier | :later => shown is :confirm(_)
    :back => (old self).is_at_start()
    :confirm => shown is :choose(_)
  }

  claim if result is :ignored { identical(self, old self) }
  claim identical(@tree, old @tree)
  claim never allocates
  claim terminates

  node = @cursor.node
  match input {
    :earlier if node.is_fork() => @cursor.go(:earlier)
    :later if node.is_fork() => @cursor.go(:later)
    :back if not @is_at_start() => @cursor.back_up()
    :confirm if not node.is_fork() => {
      @cursor = Cursor.new(@tree.shape)
      return :send(Pick { position: node.first, text: @tree.phrase(node.first) })
    }
    else => return :ignored
  }

  :moved
}

// Every choice that's shown is one of the tree's forks, with that fork's label.
pub proof fn choice_is_in_tree(picker: Picker, choice: Choice) {
  require picker.prompt() == :choose(choice)
  claim picker.tree.outline()
    .has_fork(Fork { first: choice.first, split: choice.split, end: choice.end }, 0)
  claim choice.label == picker.tree.label(choice.split)
  claim choice.is_shortened == (choice.label != picker.tree.phrase(choice.split))

  cursor.is_at_outlined_fork(picker.cursor, Fork {
    first: choice.first,
    split: choice.split,
    end: choice.end,
  })
}
