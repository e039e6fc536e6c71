fn Draft.add(edit self, line: Str) { @note(line, parse_again(line)) }

test "a draft holds 100,000 edits, and numbers them across its chunks" {
  var draft = Draft()
  for _ in 0..99_999 { draft.note("CLEAR", :clear) }
  draft.add("UNRULE r")
  expect draft.add("CLEAR") fails Refusal { reason: :full, .. }
  expect draft.applied_to(Rulebook()) fails Refusal {
    reason: :missing,
    detail: "edit 100000: there's no rule r",
  }
}

test "a draft holds 16 MiB of lines, not counting their ends" {
  var draft = Draft()
  long = "CLEAR".pad_end(16_384)
  for _ in 0..1_023 { draft.note(long, :clear) }
  draft.add(long[..16_379])
  expect draft.add("CLEAR ") fails Refusal { reason: :full, .. }
  draft.add("CLEAR")
}
