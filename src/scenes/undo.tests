// Which change an UNDO takes back, and when it's refused.
import random
import server/scenarios { close, kill, start }
import ../main {
  all_ok, listings, outcomes, receive, rule_ids, send, send_all, set_up, with_server,
}
import ../model { Listings }

with scenarios

test "UNDO leaves a draft open or spoiled, as it was" {
  with_server(() => {
    all_ok("a", ["RULE r a b", "BEGIN"])
    expect outcomes("a", ["UNDO", "UNDO r", "UNRULE r", "UNRULE"])
      == ["ERR in_use", "ERR syntax", "OK", "ERR syntax"]
    expect outcomes("a", ["UNDO", "UNDO r", "COMMIT", "UNDO"])
      == ["ERR in_use", "ERR syntax", "ERR spoiled", "OK"]
    expect listings("a").is_empty()
  })
}

test "UNDO is refused for as long as it would lose someone else's change" {
  with_server(() => {
    set_up(["RULE r a b"])
    all_ok("a", ["RULE x p q"])
    later: List<Text> = each(["TABLE t k=v"], ["RULE x p q"], ["BEGIN", "UNRULE r", "COMMIT"])
    all_ok("b", later)
    confirmed = listings("a")
    expect send("a", "UNDO") == ["ERR conflict someone else has changed the rules since"]
    expect listings("a") == confirmed

    all_ok("b", ["UNDO"])
    all_ok("a", ["UNDO"])
    expect listings("a") == ["RULE r a b"]
  })
}

test "undoing a draft keeps what others did before its COMMIT" {
  with_server(() => {
    all_ok("a", ["BEGIN", "CLEAR"])
    all_ok("b", ["RULE r a b"])
    all_ok("a", ["COMMIT", "UNDO"])
    expect listings("a") == ["RULE r a b"]
  })
}

// The model is a plain list of the changes that stand, each with its author and the listings that
// it replaced.
test "as several technicians edit, undo and leave, UNDO does what the model says" {
  set_time_limit(120s)
  var rng = random.new(u64(each(0..10))), expected = Listings {}
  var names: List<Text> = ["a", "b", "c"], can_undo = Set<Text>()
  var standing = List<(Text, Listings)>()
  with_server(() => {
    for step in 0..60 {
      seat = rng.below(names.size)
      name = copy names[seat]
      match rng.below(12) {
        0 => {
          all_ok(name, ["PING"])
          close(name)
          names[seat] = "newcomer-{step}"
        }
        1..=4 => {
          lines = expected.random_draft(edit rng, 2).first_items(3).map(line => Text(line))
          before = copy expected
          is_accepted = expected.commit(lines, 2) is none
          expect (send_all(name, ["BEGIN"] + lines + ["COMMIT"]).last() == "OK") == is_accepted
          if is_accepted and not lines.is_empty() {
            standing.push((name, before))
            can_undo.add(name)
          }
        }
        else => {
          reply = outcomes(name, ["UNDO"])
          if not can_undo.has(name) {
            expect reply == ["ERR missing"]
          } else if standing[standing.size - 1].0 != name {
            expect reply == ["ERR conflict"]
          } else {
            expect reply == ["OK"]
            expected = standing.remove(standing.size - 1).1
            can_undo.swap_remove(name)
          }
        }
      }

      expect listings("reader") == expected.rules + expected.entries
    }
  })
}

// ## A technician's day

test "a technician takes back edits and drafts" {
  with_server(() => {
    undo_a_wrong_factor()
    undo_removals()
    undo_past_what_is_no_change()
    undo_a_draft_that_clears()
    undo_around_a_draft()
    undo_before_a_crash()
  })
}

const first_listings: List<Text> = [
  `RULE c g2/{k} g3/{k} +273.15`,
  `RULE up g1/{k} g2/{names:k} -32 *5/9`,
  "TABLE names K1=north",
  "TABLE names K2=south",
]

fn undo_a_wrong_factor() {
  all_ok("b", ["TABLE names K1=north K2=south", `RULE c g2/{k} g3/{k} +273.15`, "SUB s g3/#"])
  expect outcomes("a", ["UNDO", "UNDO c"]) == ["ERR missing", "ERR syntax"]
  all_ok("a", [`RULE up g1/{k} g2/{names:k} -32 *5/9`, `RULE up g1/{k} g2/{names:k} -32 *9/5`])
  all_ok("a", ["PUB g1/K1 212"])
  expect receive("b") == ["MSG s g3/north 597.15"]
  all_ok("a", ["UNDO"])
  expect receive("b").is_empty()
  all_ok("a", ["PUB g1/K1 212"])
  expect receive("b") == ["MSG s g3/north 373.15"]
  expect send("a", "UNDO") == ["ERR missing you have no change to take back"]
}

fn undo_removals() {
  all_ok("a", ["UNRULE c", "UNDO"])
  expect listings("a") == first_listings
  all_ok("a", ["UNTABLE names K1", "UNDO"])
  expect listings("a") == first_listings
}

fn undo_past_what_is_no_change() {
  all_ok("a", ["TABLE names K2=west K3=east"])
  expect outcomes("a", [`RULE back g3/{k} g2/{k} -273`]) == ["ERR conflict"]
  all_ok("a", ["BEGIN", "COMMIT", "BEGIN", "CLEAR", "CANCEL", "UNDO"])
  expect listings("a") == first_listings
}

fn undo_a_draft_that_clears() {
  all_ok("a", ["BEGIN", "CLEAR", "RULE x p q", "COMMIT", "PUB g1/K2 32"])
  expect receive("b").is_empty()
  all_ok("a", ["UNDO"])
  expect receive("b").is_empty() and listings("a") == first_listings
  expect send("b", "SUB t g3/south") == ["LAST t g3/south 273.15", "OK"]
}

fn undo_around_a_draft() {
  all_ok("a", ["RULE x p q", "BEGIN", "RULE y r s"])
  expect outcomes("a", ["UNDO", "COMMIT"]) == ["ERR in_use", "OK"]
  expect rule_ids("a") == ["c", "up", "x", "y"]
  all_ok("a", ["UNDO"])
  expect rule_ids("a") == ["c", "up", "x"]
}

fn undo_before_a_crash() {
  all_ok("a", ["UNRULE x", "UNDO"])
  kill()
  start([])
  expect rule_ids("later") == ["c", "up", "x"]
  expect outcomes("later", ["UNDO"]) == ["ERR missing"]
}
