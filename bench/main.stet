// Times a build, and the presses that send each phrase. Its arguments are the number of phrases,
// and optionally one kind of usage, then the two costs, and then the limits.

import phrasetree { Costs, Effort, Limit, Phrase, Picker, Tree }
import random

// The search skips fewest ranges where the best tree's first split is early: if the first phrases
// are used most, or the earlier switch is the harder one.
type Usage = zipf | never_used | first_is_huge | most_used_first

const verbs = ["attack", "defend", "heal", "move to", "regroup at", "scout", "watch"]
const places = ["bridge", "east gate", "harbor", "north tower", "ridge"]

fn make_phrases(size: Size, usage: Usage) -> List<Phrase> {
  var rng = random.new(1), phrases = List<Phrase>()
  for at in 0..size {
    uses = match usage {
      :zipf => 100_000 / (1 + rng.below(size))
      :never_used => 0
      :first_is_huge => if at == 0 { 4_000_000_000 } else { rng.below(100) }
      :most_used_first => 100_000 / (1 + at)
    }

    text = "{verbs[at * verbs.size / size]} {places[rng.below(places.size)]} {at}"
    phrases.push(Phrase { text, uses: u32(uses) })
  }

  phrases
}

// Makes each choice, undoes it and makes it again. Returns the number of presses.
fn send_all(tree: Tree) -> Int {
  var picker = Picker.new(tree), presses = 0
  for position in 0..tree.size() {
    while picker.prompt() is :choose(choice) {
      side: phrasetree.Input = if position < choice.split { :earlier } else { :later }
      for input in [side, :back, side] { _ = picker.press(input) }
      presses += 3
    }

    :send(pick) = picker.press(:confirm) else panic("nothing was sent")
    if pick.position != position { panic("the wrong phrase was sent") }
    presses += 1
  }

  presses
}

fn size_and_costs() -> (Size, Costs)? {
  args = Env.args()
  size = try Size.of(try args.first()?.to_int())
  if args.size <= 2 { return (size, Costs { earlier: 2, later: 5 }) }
  earlier = try Effort.of(try args[2].to_int())
  later = try Effort.of(try args.get(3)?.to_int())
  (size, Costs { earlier, later })
}

// A limit for the middle phrase of each run of `spacing`.
data Limits { limit: Limit?, spacing: Size }

fn given_limits() -> Limits? {
  args = Env.args()
  if args.size <= 4 { return Limits { limit: none, spacing: 1 } }
  limit = try Limit.of(try args[4].to_int())
  spacing = try Size.of(try args.get(5)?.to_int())
  if spacing > 0 { Limits { limit, spacing } } else { none }
}

fn main() -> u8 {
  (some((size, costs)), some(limits)) = (size_and_costs(), given_limits()) else {
    Log.line("usage: bench NUMBER_OF_PHRASES [USAGE [EARLIER_COST LATER_COST [LIMIT SPACING]]]")
    Log.line("USAGE is zipf, never_used, first_is_huge or most_used_first")
    Log.line("One phrase in every SPACING has the LIMIT")
    return 2
  }

  for usage in Usage.all {
    if Env.args().get(1) is some(only) and only != usage.name { continue }
    var phrases = make_phrases(size, usage)
    for at in limits.spacing / 2..size by limits.spacing { phrases[at].limit = limits.limit }
    started = Clock.monotonic()
    bytes = phrasetree.build(phrases, costs).bytes
    built = Clock.monotonic()
    tree = Tree.open(bytes)
    opened = Clock.monotonic()
    presses = send_all(tree)
    press_ns = (Clock.monotonic() - opened).micros() * 1000 / presses

    text_size = phrases.sum(phrase => phrase.text.size)
    Console.print("{usage}: {text_size} bytes of text, and {bytes.size - text_size} more")
    Console.print("  build {built - started}, open {opened - built}, a press {press_ns} ns")
  }

  0
}
