import ./samples { page_of }

test "strips run down the page, and the last is as wide as the rest" {
  strips = cut(page_of("Dear Zoë\nhi"), 3).map(strip => strip.map(cells => cells.join("")))
  expect strips == [["Dea", "hi "], ["r Z", "   "], ["oë ", "   "]]
}

test "every page that's wide enough makes from one strip each to 24 in all" {
  for players in 3..=6 {
    for columns in players..=page.max_columns {
      expect players <= columns.ceil_div(width_for(columns, players)) <= 24
    }
  }
}
