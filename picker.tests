import codec
import ./helpers { hard_later, packed }

test "a player picks a phrase, after a wrong turn" {
  bytes = packed(["go", "heal", "help"], hard_later, counts: [9, 0, 0])
  var picker = Picker.new(Tree.open(bytes))
  start = Prompt.choose(Choice { label: "h", is_shortened: true, first: 0, split: 1, end: 3 })
  expect picker.prompt() == start
  expect picker.press(:earlier) == :moved
  expect picker.prompt() == :confirm(Pick { position: 0, text: "go" })
  expect picker.press(:back) == :moved
  expect picker.prompt() == start

  expect picker.press(:later) == :moved
  expect picker.prompt()
    == :choose(Choice { label: "hel", is_shortened: true, first: 1, split: 2, end: 3 })
  expect picker.press(:later) == :moved
  expect picker.press(:confirm) == :send(Pick { position: 2, text: "help" })
  expect picker.prompt() == start
}

test "stray breaths send nothing, and lose nothing" {
  bytes = packed(["go", "heal"])
  var picker = Picker.new(Tree.open(bytes))
  expect picker.press(:back) == :ignored
  expect picker.press(:confirm) == :ignored
  expect picker.press(:later) == :moved
  expect picker.press(:later) == :ignored
  expect picker.press(:earlier) == :ignored
  expect picker.press(:confirm) == :send(Pick { position: 1, text: "heal" })
  expect picker.press(:confirm) == :ignored
}

test "a lone phrase still has to be confirmed" {
  bytes = packed(["go"])
  var picker = Picker.new(Tree.open(bytes))
  expect picker.press(each(:earlier, :later, :back)) == :ignored
  expect picker.press(:confirm) == :send(Pick { position: 0, text: "go" })
}

test "a label says when it's a whole phrase" {
  bytes = packed(["go left", "go"])
  prompt = Picker.new(Tree.open(bytes)).prompt()
  expect prompt == :choose(Choice { label: "go", is_shortened: false, first: 0, split: 1, end: 2 })
}

test "the same label can be shortened at one choice, and a whole phrase at the next" {
  bytes = packed(["gather", "go left", "go"])
  var picker = Picker.new(Tree.open(bytes))
  expect picker.prompt()
    == :choose(Choice { label: "go", is_shortened: true, first: 0, split: 1, end: 3 })
  expect picker.press(:later) == :moved
  expect picker.prompt()
    == :choose(Choice { label: "go", is_shortened: false, first: 1, split: 2, end: 3 })
}

test "the smallest tree, of one empty phrase that was never used, takes 12 bytes and can be sent" {
  bytes = packed([""], counts: [0])
  expect codec.hex(bytes) == "50540101000000001e1ba211"
  var picker = Picker.new(Tree.open(bytes))
  expect picker.press(:confirm) == :send(Pick { position: 0, text: "" })
}

test "it acts like a stack of prompts" (others: List<Text>, inputs: List<Input>) {
  texts = others + ["go"]
  bytes = packed(texts, hard_later, texts.map(text => u32(if text == "go" { 9 } else { 0 })))
  var picker = Picker.new(Tree.open(bytes)), history = List<Prompt>()
  start = picker.prompt()
  for input in inputs {
    shown = picker.prompt()
    outcome = picker.press(input)
    if input is :earlier | :later and shown is :choose(_) {
      expect outcome == :moved
      history.push(shown)
    } else if input is :back and history.pop() is some(previous) {
      expect outcome == :moved and picker.prompt() == previous
    } else if input is :confirm and shown is :confirm(pick) {
      expect outcome == :send(pick) and picker.prompt() == start
      history.clear()
    } else {
      expect outcome == :ignored and picker.prompt() == shown
    }
  }
}
