// Decides whether rules could give one reading two different values under one name.
//
// A *route* is what a chain of rules does, for all the names that it applies to. Every route is
// extended by every rule until no new one appears. The rules conflict exactly when two routes that
// convert differently have a pair of names in common, counting the chain of no rules as one.
part proofs/conflicts

import ./budget { Budget, check_route_count }
import ./conversion { Conversion }
import ./expansion { Vocabulary }
import ./fraction { are_equal, Fraction }
import ./mapping { are_distinct, Mapping }
import ./meaning { Chain, give_few_names, leads_to, never_conflict }
import ./names { Name, Word }
import ./pattern_index { fits, PatternIndex }
import ./refusal { Refusal, refusal }
import ./rule { Rule, Tables }

// Under the rules that are accepted, no reading has more names than this, counting its own.
pub const max_names = 256

const max_steps = 200_000_000
const max_conversion_bits = 1_024  // in a numerator or a denominator

// What it costs to join or to compare two routes, for each term in one of them.
const steps_per_term = 4

// What it costs to join two conversions, for each bit of their longest numbers.
const steps_per_bit = 5

// A chain ends with the rule at position `rule`, and its earlier rules are those of the route at
// position `previous`. `conversion` is a number from Conversions.
data Route { mapping: Mapping, conversion: Size, rule: Size, previous: Size? }

// Fails unless the rules are free of conflicts, and within the limits above.
pub fn check(rules: [Rule], tables: Tables) {
  claim if succeeds {
    never_conflict(rules, tables) and give_few_names(rules, tables, max_names)
  }

  var search = Search { rule_ids: rules.map(rule => rule.id) }
  for position, rule in rules { search.add_rule(position, rule, tables) }

  spec links = search
  search.extend_routes()
  search.compare_routes()
  proof no_conflicts(search, links, rules, tables)

  sources = PatternIndex(search.routes.size, position => search.routes[position].mapping.from)
  if sources.most_that_fit_one_name() >= max_names {
    fail refusal(:too_complex, "a reading might have over {max_names} names")
  }

  proof few_names(search, links, sources, rules, tables)
}

type Search {
  rule_ids: List<Word>,
  routes: List<Route> = [],
  positions: Map<Mapping, Size> = Map(),  // where each mapping is in `routes`
  conversions: Conversions = Conversions(),
  vocabulary: Vocabulary = Vocabulary(),
  budget: Budget = Budget { steps_left: max_steps },
}
  claim every mapping, position in @positions { @routes.get(position)?.mapping == mapping }
  claim every route in @routes {
    route.conversion == no_change or has_no_circle(route.mapping)
  }

fn Search.add_rule(edit self, position: Size, rule: Rule, tables: Tables) {
  claim @grew_from(old self)
  claim if succeeds { @has_links(rule, tables) }

  conversion = @conversions.number_of(rule.conversion)
  mappings = expansion.mappings_of(rule, tables, edit @vocabulary, edit @budget)
  spec all = mappings
  for mapping in take mappings {
    @add(Route { mapping, conversion, rule: position, previous: none })
  }

  proof linked(self, rule, tables, all, conversion)
}

fn Search.add(edit self, take route: Route) {
  claim @grew_from(old self) and @words() == (old self).words()
  claim if succeeds { has_pairs(@routes, route.mapping, route.conversion) }

  if route.conversion != no_change {
    if route.mapping.overlap(mapping.identity(route.mapping.from.size)) is some(circle) {
      fail @conflict(circle, route, none)
    }
  } else if route.mapping.from == route.mapping.to {
    return  // Whatever follows this circle is a route without it, too.
  }

  if @positions.get(route.mapping) is some(known) {
    if @routes[known].conversion == route.conversion { return }
    fail @conflict(route.mapping, @routes[known], route)
  }

  check_route_count(@routes.size + 1)
  @positions[route.mapping] = @routes.size
  @routes.push(route)
}

// When this is called, each route has one rule, so those are the links to extend a chain by.
fn Search.extend_routes(edit self) {
  spec link_count = (old @routes).size
  claim @grew_from(old self) and @words() == (old self).words()
  claim if succeeds { @is_closed(@routes.size, link_count) }

  links = PatternIndex(@routes.size, position => @routes[position].mapping.from)
  var position = 0
  while position < @routes.size {
    invariant @grew_from(old self) and @words() == (old self).words()
    invariant position <= @routes.size and @is_closed(position, link_count)

    candidates = links.candidates(@routes[position].mapping.to, edit @budget)
    prove every link in 0..link_count { candidates.has(link) or @is_extended(position, link) } by {
      never_meet(self, position, link)
    }

    spec start = self
    for done, link in candidates {
      invariant @grew_from(start) and @words() == start.words()
      invariant every each in candidates[..done] { @is_extended(position, each) }

      @extend(position, link)
    }

    position += 1
  }
}

fn Search.extend(edit self, position: Size, link: Size) {
  claim @grew_from(old self) and @words() == (old self).words()
  claim if succeeds { @is_extended(position, link) }

  route = @routes[position]
  next = @routes[link]
  @budget.spend((term_count(route) + term_count(next)) * steps_per_term)
  joined = route.mapping.then(next.mapping) else return
  conversion = @conversions.join(route.conversion, next.conversion, edit @budget)
  @add(Route { mapping: joined, conversion, rule: next.rule, previous: position })
}

fn Search.compare_routes(edit self) {
  claim identical(self, Search { ..old self, budget: @budget })
  claim if succeeds {
    every route in @routes {
      every other in @routes { agree(route, other, @words()) }
    }
  }

  index = PatternIndex(@routes.size, position => both_ends(@routes[position]))
  for route in @routes {
    candidates = index.candidates(both_ends(route), edit @budget)
    prove every position, other in @routes {
      candidates.has(position) or agree(route, other, @words())
    } by {
      never_overlap(route, other, @words())
    }

    for tried, position in candidates {
      invariant every each in candidates[..tried] {
        each < @routes.size and agree(route, @routes[each], @words())
      }

      other = @routes[position]
      @budget.spend(1)
      if other.conversion == route.conversion { continue }

      @budget.spend(term_count(route) * steps_per_term)
      if route.mapping.overlap(other.mapping) is some(shared) {
        fail @conflict(shared, route, other)
      }
    }
  }
}

fn both_ends(route: Route) -> List<mapping.Term> { route.mapping.from + route.mapping.to }

fn term_count(route: Route) -> Size { route.mapping.from.size + route.mapping.to.size }

// ## Explaining a conflict

// `second` is none if `first` is a circle, which conflicts with the reading as it was published.
fn Search.conflict(self, shared: Mapping, first: Route, second: Route?) -> Refusal {
  from = @vocabulary.example(shared.from).path()
  to = @vocabulary.example(shared.to).path()
  other = if second is some(route) { @describe(route) } else { "unchanged by no rule" }
  refusal(:conflict, "{from} would reach {to} {@describe(first)} but {other}")
}

fn Search.describe(self, route: Route) -> Text {
  var ids: List<Word> = [@rule_ids[route.rule]], previous = route.previous
  while previous is some(position) {
    ids.push(@rule_ids[@routes[position].rule])
    previous = @routes[position].previous
  }

  "as {@conversions.all[route.conversion].steps_text()} by {ids.reversed().join(" then ")}"
}

// ## Conversions

const no_change = 0

// Gives each conversion a number. Thousands of routes share a few, so each join is worked out once.
type Conversions {
  all: List<Conversion> = [],
  numbers: Map<Conversion, Size> = Map(),
  joins: Map<(Size, Size), Size> = Map(),
}
  claim @all.get(no_change) is some(first) and first.changes_nothing()
  claim every conversion, number in @numbers { @all.get(number) == conversion }
  claim every pair, joined in @joins { is_join(@all, pair.0, pair.1, joined) }
  claim every method { (old @all).is_prefix_of(@all) }

fn Conversions.new() -> Conversions {
  unchanged = conversion.unchanged()
  Conversions { all: [unchanged], numbers: Map.of_pairs([(unchanged, no_change)]) }
}

fn Conversions.number_of(edit self, wanted: Conversion) -> Size {
  claim if succeeds { @all.get(result) == wanted }

  if @numbers.get(wanted) is some(known) { return known }
  if wanted.bit_length() > max_conversion_bits {
    fail refusal(
      :too_complex,
      "a chain's conversion would need numbers of over {max_conversion_bits} bits",
    )
  }

  @numbers[wanted] = @all.size
  @all.push(wanted)
  @all.size - 1
}

fn Conversions.join(edit self, first: Size, next: Size, edit budget: Budget) -> Size {
  claim if succeeds { is_join(@all, first, next, result) }

  if @joins.get((first, next)) is some(known) { return known }
  budget.spend((@all[first].bit_length() + @all[next].bit_length()) * steps_per_bit)
  joined = @number_of(@all[first].then(@all[next]))
  @joins[(first, next)] = joined
  joined
}
