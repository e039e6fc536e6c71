import ./filter
import ./rule

test "a subscription gets the matching names, each converted and then rounded" {
  book = Rulebook()
    .with_edit(:put_rule(rule.parse("c", "old/F", "new/C", ["-32", "*5/9"])))
    .with_edit(:put_rule(rule.parse("k", "old/F", "new/K", ["+459.67", "*5/9"])))
  published = Reading { name: names.parse_name("old/F"), value: fraction.parse("0") }
  subscription = Subscription { id: "s", filter: filter.parse("new/+"), places: 1 }
  readings = chains.follow(book, published.name)
    .filter(hop => subscription.filter.matches(hop.name))
    .map(hop => published.converted(hop, book))

  expect readings.map(reading => reading.value.exact_text()) == ["-160/9", "45967/180"]
  expect readings.map(reading => subscription.line("MSG", reading))
    == ["MSG s new/C -17.8\n", "MSG s new/K 255.4\n"]
}
