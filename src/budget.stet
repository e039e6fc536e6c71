// Bounds the work of checking rules, since a few rules can chain in very many ways. It counts steps
// and not time, so the same rules get the same answer on every machine.
import ./refusal { refusal }

const max_routes = 250_000

// Routes are kept until the check ends, so this is what bounds its memory.
pub fn check_route_count(count: Int) {
  if count > max_routes {
    fail refusal(:too_complex, "the rules would chain in over {max_routes} ways")
  }
}

pub data Budget { steps_left: Size }

pub fn Budget.spend(edit self, steps: Size) {
  if steps > @steps_left {
    fail refusal(:too_complex, "the rules would take too long to check")
  }

  @steps_left -= steps
}
