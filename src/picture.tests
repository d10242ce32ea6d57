import ./sketches { sketch_survey }

test "a shared stretch has its number in the diagram and in the findings" {
  text = svg(sketch_survey(["a b z", "a b z", "b z"], slow: [0, 1]))
  expect text.count(`class="badge"`) == 2 and text.contains("used by 2 of 2 slow locations")
}

test "it says so when slow locations share nothing" {
  expect svg(sketch_survey(["a z", "b z"], slow: [0, 1])).contains("None. No two slow locations")
  expect not svg(sketch_survey(["a z"])).contains("have in common")
}

test "the cards at which paths split and rejoin are tagged" {
  text = svg(sketch_survey(["a b|c d e|f z"]))
  expect [">split<", ">rejoin, split<", ">rejoin<"].all(tag => text.count(tag) == 1)
  expect text.count("2 paths split at") == 2
}

test "a long list runs on into further columns" {
  var page = Page { width: min_width }
  page.add_list(List.filled(12, "item"))
  expect page.parts.size == 12 and page.y == min_list_rows * line_height and page.width == min_width
}
