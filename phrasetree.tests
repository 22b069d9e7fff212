const sip_and_puff = Costs { earlier: 1, later: 3 }

fn three_phrases() -> Packed {
  phrases = [
    Phrase { text: "go", uses: 10 },
    Phrase { text: "heal", uses: 2 },
    Phrase { text: "help", uses: 0 },
  ]
  build(phrases, sip_and_puff)
}

test "the total effort, worked by hand" {
  expect three_phrases().total_effort == 10 * 1 + 2 * (3 + 1)
}

test "a list that the format can't hold is refused" {
  expect build([], sip_and_puff) fails :no_phrases
  too_many = List.filled(65_536, Phrase { text: "", uses: 0 })
  expect build(too_many, sip_and_puff) fails :too_many_phrases(65_536)
}
