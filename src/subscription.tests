import ./conversion
import ./filter

fn hop(name: Str, steps: [Str]) -> Hop {
  Hop { name: names.parse_name(name), conversion: conversion.parse(steps), via: none }
}

test "a subscription gets the matching names, each converted and then rounded" {
  hops = [hop("old/F", []), hop("new/C", ["-32", "*5/9"]), hop("new/K", ["+459.67", "*5/9"])]
  subscription = Subscription { id: "s", filter: filter.parse("new/+"), places: 1 }
  readings = subscription.select(hops, fraction.parse("0"))

  expect readings.map(reading => reading.value.exact_text()) == ["-160/9", "45967/180"]
  expect readings.map(reading => subscription.line("MSG", reading))
    == ["MSG s new/C -17.8\n", "MSG s new/K 255.4\n"]
}
