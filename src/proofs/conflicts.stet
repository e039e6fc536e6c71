// Why the rules that `check` accepts never conflict. Each step of a rule has a route, and each
// route has been extended by each such link. So by induction every chain has a route that converts
// as it does. Routes that share a pair of names convert alike, and so the chains do too.
part of conflicts

// ## What the search keeps

spec fn Search.words(self) -> [Word] { @vocabulary.words }

spec fn Search.grew_from(self, earlier: Search) -> Bool {
  earlier.routes.is_prefix_of(@routes)
    and earlier.conversions.all.is_prefix_of(@conversions.all)
    and earlier.words().is_prefix_of(@words())
}

spec fn is_join(all: [Conversion], first: Int, next: Int, joined: Int) -> Bool {
  0 <= first < all.size
    and 0 <= next < all.size
    and 0 <= joined < all.size
    and all[joined].joins(all[first], all[next])
}

// Whether a route takes `a` to `b` with this conversion. The chain of no rules counts as one.
spec fn has_route(routes: [Route], a: Name, b: Name, conversion: Int, words: [Word]) -> Bool {
  (a == b and conversion == no_change) or any route in routes {
    route.conversion == conversion and route.mapping.covers(a, b, words)
  }
}

// Whether the mapping has become a route, or needn't.
spec fn has_pairs(routes: [Route], wanted: Mapping, conversion: Int) -> Bool {
  (wanted.from == wanted.to and conversion == no_change)
    or any route in routes { route.conversion == conversion and route.mapping == wanted }
}

spec fn has_no_circle(tested: Mapping) -> Bool {
  every name: Name, words: List<Word> {
    not (are_distinct(words) and tested.covers(name, name, words))
  }
}

// Whether each step that the rule can take has a route, whatever words are given numbers later.
spec fn Search.has_links(self, rule: Rule, tables: Tables) -> Bool {
  opaque
  any number in 0..@conversions.all.size {
    @conversions.all[number] == rule.conversion and every words: List<Word>, a: Name, b: Name {
      if @words().is_prefix_of(words) and rule.makes(a, b, tables) {
        has_route(@routes, a, b, number, words)
      }
    }
  }
}

// Whether there's a route for going by the one at `position` and then by the one at `link`.
spec fn Search.is_extended(self, position: Int, link: Int) -> Bool {
  opaque
  0 <= position < @routes.size and 0 <= link < @routes.size and every a: Name, b: Name, c: Name {
    if @routes[position].mapping.covers(a, b, @words())
        and @routes[link].mapping.covers(b, c, @words()) {
      any joined in 0..@conversions.all.size {
        is_join(@conversions.all, @routes[position].conversion, @routes[link].conversion, joined)
          and has_route(@routes, a, c, joined, @words())
      }
    }
  }
}

spec fn Search.is_closed(self, route_count: Int, link_count: Int) -> Bool {
  every position in 0..route_count {
    every link in 0..link_count { @is_extended(position, link) }
  }
}

spec fn agree(route: Route, other: Route, words: [Word]) -> Bool {
  opaque
  route.conversion == other.conversion or every a: Name, b: Name {
    not (route.mapping.covers(a, b, words) and other.mapping.covers(a, b, words))
  }
}

// ## Steps of the search

proof fn pairs_have_routes(
  routes: [Route],
  wanted: Mapping,
  conversion: Int,
  a: Name,
  b: Name,
  words: [Word],
) {
  about has_pairs(routes, wanted, conversion), wanted.covers(a, b, words)

  require has_pairs(routes, wanted, conversion), wanted.covers(a, b, words)

  claim has_route(routes, a, b, conversion, words)
}

proof fn links_stay(earlier: Search, later: Search, rule: Rule, tables: Tables) {
  about earlier.has_links(rule, tables), later.has_links(rule, tables)

  require later.grew_from(earlier), earlier.has_links(rule, tables)

  claim later.has_links(rule, tables)
}

proof fn extensions_stay(earlier: Search, later: Search, position: Int, link: Int) {
  about earlier.is_extended(position, link), later.is_extended(position, link)

  require later.grew_from(earlier),
    later.words() == earlier.words(),
    earlier.is_extended(position, link)

  claim later.is_extended(position, link)
}

proof fn linked(search: Search, rule: Rule, tables: Tables, mappings: [Mapping], number: Size) {
  require search.conversions.all.get(number) == rule.conversion
  require every each in mappings { has_pairs(search.routes, each, number) }
  require every words: List<Word>, a: Name, b: Name {
    if search.words().is_prefix_of(words) and rule.makes(a, b, tables) {
      any each in mappings { each.covers(a, b, words) }
    }
  }

  claim search.has_links(rule, tables)
}

// The name as the index sees it. A word that no rule mentions has no number.
spec fn numbers_of(name: Name, words: [Word]) -> [Int] {
  name.parts.map(part => words.find(part) else -1)
}

proof fn ends_fit(route: Route, a: Name, b: Name, words: [Word]) {
  require are_distinct(words), route.mapping.covers(a, b, words)
  claim a.parts.size <= names.max_parts
  claim fits(numbers_of(a, words), route.mapping.from), fits(numbers_of(b, words), route.mapping.to)
}

proof fn never_meet(search: Search, position: Size, link: Size) {
  require position < search.routes.size, link < search.routes.size
  require every name: List<Int> {
    not (fits(name, search.routes[position].mapping.to)
      and fits(name, search.routes[link].mapping.from))
  }

  claim search.is_extended(position, link)

  prove every a: Name, b: Name, c: Name {
    not (search.routes[position].mapping.covers(a, b, search.words())
      and search.routes[link].mapping.covers(b, c, search.words()))
  } by {
    // b would fit both patterns.
    ends_fit(search.routes[position], a, b, search.words())
    ends_fit(search.routes[link], b, c, search.words())  // the second of them
  }
}

proof fn never_overlap(route: Route, other: Route, words: [Word]) {
  require are_distinct(words), route.mapping.from.size + route.mapping.to.size <= Size.max_items()
  require every name: List<Int> {
    not (fits(name, route.mapping.from + route.mapping.to)
      and fits(name, other.mapping.from + other.mapping.to))
  }

  claim agree(route, other, words)

  prove every a: Name, b: Name {
    not (route.mapping.covers(a, b, words) and other.mapping.covers(a, b, words))
  } by {
    // The pair would fit both patterns.
    ends_fit(route, a, b, words)
    ends_fit(other, a, b, words)  // the second of them
    both = numbers_of(a, words) + numbers_of(b, words)
    prove fits(both, route.mapping.from + route.mapping.to)
  }
}

// ## From routes to chains

// `links` is the search as it was before any route was extended.
spec fn Search.is_complete(self, links: Search, rules: [Rule], tables: Tables) -> Bool {
  @grew_from(links)
    and @is_closed(@routes.size, links.routes.size)
    and every rule in rules { links.has_links(rule, tables) }
}

spec fn Search.has_route_for(self, chain: Chain, number: Int) -> Bool {
  0 <= number < @conversions.all.size
    and chain.converts_as(@conversions.all[number])
    and has_route(@routes, chain.origin(), chain.end(), number, @words())
}

proof fn chain_has_route(
  search: Search,
  links: Search,
  chain: Chain,
  rules: [Rule],
  tables: Tables,
) {
  spec all = search.conversions.all

  require search.is_complete(links, rules, tables), chain.keeps_to(rules, tables)

  claim any number in 0..all.size { search.has_route_for(chain, number) }

  if chain is :step(before, rule, name) {
    chain_has_route(search, links, before, rules, tables)
    unfold links.has_links(rule, tables)

    prove every first in 0..all.size {
      every link in 0..all.size {
        if search.has_route_for(before, first)
            and all[link] == rule.conversion
            and has_route(links.routes, before.end(), name, link, search.words()) {
          any number in 0..all.size { search.has_route_for(chain, number) }
        }
      }
    } by {
      routes_join(search, links, before.origin(), before.end(), name, first, link)
      prove every joined in 0..all.size {
        if is_join(all, first, link, joined) { chain.converts_as(all[joined]) }
      } by {
        meaning.longer_chain(before, all[first], rule, name, all[joined])
      }
    }
  } else {
    // The induction starts from the chain of no rules.
    meaning.start_of_chain(chain.origin(), all[no_change])
  }
}

proof fn routes_join(
  search: Search,
  links: Search,
  a: Name,
  b: Name,
  c: Name,
  first: Size,
  link: Size,
) {
  spec all = search.conversions.all
  spec words = search.words()

  require search.grew_from(links), search.is_closed(search.routes.size, links.routes.size)
  require first < all.size, has_route(search.routes, a, b, first, words)
  require link < all.size, has_route(links.routes, b, c, link, words)

  claim any joined in 0..all.size {
    is_join(all, first, link, joined) and has_route(search.routes, a, c, joined, words)
  }

  // Either of the two may be the chain of no rules, which leaves the other as it is.
  if a == b and first == no_change {
    conversion.joining_no_change(all[link], all[no_change])
  } else if b == c and link == no_change {
    conversion.joining_no_change(all[first], all[no_change])
  } else {
    position = search.routes.find_where(
      route => route.conversion == first and route.mapping.covers(a, b, words)
    ) else 0
    next = links.routes.find_where(
      route => route.conversion == link and route.mapping.covers(b, c, words)
    ) else 0
    prove search.is_extended(position, next)
    unfold search.is_extended(position, next)
  }
}

proof fn no_conflicts(search: Search, links: Search, rules: [Rule], tables: Tables) {
  spec all = search.conversions.all

  require search.is_complete(links, rules, tables)
  require every route in search.routes {
    every other in search.routes { agree(route, other, search.words()) }
  }

  claim never_conflict(rules, tables)

  unfold never_conflict(rules, tables)
  prove every first: Chain, second: Chain, value: Fraction {
    if first.keeps_to(rules, tables) and second.leads(first.origin(), first.end(), rules, tables) {
      are_equal(first.on(value.terms()), second.on(value.terms()))
    }
  } by {
    chain_has_route(search, links, first, rules, tables)
    chain_has_route(search, links, second, rules, tables)
    one = range_list(0, all.size).first_where(number => search.has_route_for(first, number)) else 0
    other =
      range_list(0, all.size).first_where(number => search.has_route_for(second, number)) else 0
    prove one == other
    meaning.same_values(first, second, all[one], value)
  }
}

// Each name but the first needs a route of its own, since a route makes only one name from another.
proof fn few_names(
  search: Search,
  links: Search,
  sources: PatternIndex,
  rules: [Rule],
  tables: Tables,
) {
  spec routes = search.routes
  spec words = search.words()

  require search.is_complete(links, rules, tables)
  require every position, route in routes {
    every name: List<Int> {
      if fits(name, route.mapping.from) { sources.has_fit(name, position) }
    }
  }

  require every name: List<Int> { sources.fitting(name).size < max_names }

  claim give_few_names(rules, tables, max_names)

  unfold give_few_names(rules, tables, max_names)
  prove every origin: Name, reached: List<Name> {
    if reached.all_distinct(name => name)
        and every name in reached { leads_to(origin, name, rules, tables) } {
      reached.size <= max_names
    }
  } by {
    fitting = sources.fitting(numbers_of(origin, words))
    prove every name in reached {
      name == origin
        or (fitting.has(route_to(name, origin, routes, words))
          and route_to(name, origin, routes, words) >= 0)
    } by {
      name_has_route(search, links, origin, name, rules, tables)
      if name != origin {
        ends_fit(routes[route_to(name, origin, routes, words)], origin, name, words)
      }
    }

    pigeonhole(reached, name => route_to(name, origin, routes, words), fitting + [-1])
  }
}

// The position of the first route from `origin` to the name, or -1 for `origin` itself.
spec fn route_to(name: Name, origin: Name, routes: [Route], words: [Word]) -> Int {
  if name == origin { return -1 }
  routes.find_where(route => route.mapping.covers(origin, name, words)) else -1
}

proof fn name_has_route(
  search: Search,
  links: Search,
  origin: Name,
  name: Name,
  rules: [Rule],
  tables: Tables,
) {
  require search.is_complete(links, rules, tables), leads_to(origin, name, rules, tables)
  claim name == origin or route_to(name, origin, search.routes, search.words()) >= 0

  prove every chain: Chain {
    if chain.leads(origin, name, rules, tables) {
      name == origin or route_to(name, origin, search.routes, search.words()) >= 0
    }
  } by {
    chain_has_route(search, links, chain, rules, tables)
  }
}
