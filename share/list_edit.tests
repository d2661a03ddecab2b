test "changes outlast later ones, even once someone else has made them too" {
  first = ListEdit {}.revised(["cora", "otto"], ["cora", "dana"])
  expect first == ListEdit { added: ["dana"], removed: ["otto"] }
  expect first.over(["dana", "eli"]) == ["dana", "eli"]
  expect first.revised(["dana", "eli"], ["dana"])
    == ListEdit { added: ["dana"], removed: ["otto", "eli"] }
}

test "a change that's undone is withdrawn, unless someone else has saved it meanwhile" {
  swap = ListEdit { added: ["dana"], removed: ["cora"] }
  expect swap.revised(["cora"], ["cora"]) == ListEdit {}
  expect swap.revised(["dana"], ["cora"]) == ListEdit { added: ["cora"], removed: ["dana"] }
}
