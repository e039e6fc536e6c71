import random
import ./model { Listings }
import ./reports { Report }

fn Draft.add(edit self, line: Str) { @note(line, parse_again(line)) }

test "a draft holds 100,000 edits, and numbers them across its chunks" {
  var draft = Draft()
  for _ in 0..99_999 { draft.note("CLEAR", :clear) }
  draft.add("UNRULE r")
  expect draft.add("CLEAR") fails Refusal { reason: :full, .. }
  expect draft.applied_to(Rulebook()) fails Refusal {
    reason: :missing,
    detail: "edit 100000: there's no rule r",
  }
}

test "a draft holds 16 MiB of lines, not counting their ends" {
  var draft = Draft()
  long = "CLEAR".pad_end(16_384)
  for _ in 0..1_023 { draft.note(long, :clear) }
  draft.add(long[..16_379])
  expect draft.add("CLEAR ") fails Refusal { reason: :full, .. }
  draft.add("CLEAR")
}

fn lines_of(report: Report) -> List<Text> {
  var text = "", index: Size = 0
  while report.part(index) is some(part) {
    text.add(part)
    index += 1
  }

  text.lines().map(line => Text(line))
}

test "a draft is refused as the model says, or else leaves the listings that it says" {
  set_time_limit(120s)
  var outcomes = Map<Text, Int>()
  for seed in 0..300 {
    var rng = random.new(u64(seed)), expected = Listings {}, book = Frozen.of(Rulebook())
    longest = 2 + seed % 3
    for _ in 0..20 {
      lines = expected.random_draft(edit rng, longest)
      var draft = Draft(), reply = "OK"
      for line in lines { draft.add(line) }
      book = Frozen.of(draft.applied_to(book.value)) catch Refusal(refused) {
        reply = refused.line()
        book
      }

      start = expected.commit(lines, longest) else "OK"
      expect (lines, reply.first_bytes(start.size)) == (lines, start[..])
      expect lines_of(:rules(book)) == expected.rules
      expect lines_of(reports.tables(book)) == expected.entries
      outcomes.increment(start.first_bytes(16))
    }
  }

  // The random drafts have to try all four answers often, or this test shows little.
  expect outcomes.size == 4 and outcomes.all((_, count) => count > 300)
}
