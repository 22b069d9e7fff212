import ./helpers { packed }
import ./picker { Pick, Picker }
import ./types { Costs }

fn expect_routes_arrive(bytes: [u8]) {
  tree = Tree.open(bytes)
  var player = Picker.new(tree)
  for position in 0..tree.size() {
    for input in Route.new(tree, position) { expect player.press(input) == :moved }
    expect player.press(:confirm) == :send(Pick { position, text: "" })
  }
}

test "the routes, worked by hand" {
  bytes = packed(["", "", ""], Costs { earlier: 1, later: 3 }, counts: [10, 2, 0])
  tree = Tree.open(bytes)
  expect Route.new(tree, 0).list() == [:earlier]
  expect Route.new(tree, 1).list() == [:later, :earlier]
  expect Route.new(tree, 2).list() == [:later, :later]
}

test "a lone phrase has an empty route" {
  bytes = packed([""], Costs { earlier: 1, later: 3 }, counts: [7])
  expect Route.new(Tree.open(bytes), 0).list() == []
}

test "pressing a route leads to its phrase" (first: u32, rest: List<u32>, costs: Costs) {
  expect_routes_arrive(packed(List.filled(1 + rest.size, ""), costs, counts: [first] + rest))
}

test "a route can be as long as the list" {
  (earlier, later, deepest) = each((1, 65_535, 0), (65_535, 1, 149))
  bytes = packed(List.filled(150, ""), Costs { earlier, later })
  expect Route.new(Tree.open(bytes), deepest).count() == 149
  expect_routes_arrive(bytes)
}
