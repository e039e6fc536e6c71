// Bounds the work of checking rules, since a few rules can chain in very many ways. It counts steps
// and not time, so the same rules get the same answer on every machine.
import ./refusal { refusal }

pub data Budget { steps_left: Size }

pub fn Budget.spend(edit self, steps: Size) {
  if steps > @steps_left {
    fail refusal(:too_complex, "the rules would take too long to check")
  }

  @steps_left -= steps
}
