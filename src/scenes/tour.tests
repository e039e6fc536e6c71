// One broker from its first rule to a restart, with a little of everything.
import server/scenarios { checkpoint, run_command, send_sigterm, start }
import ../main { all_ok, outcomes, receive, rule_ids, send, with_server }

with scenarios

test "a technician and a tool use every part of the broker in turn" {
  with_server(() => {
    forget_the_newer_of_two_readings()
    trace_missing_keys()
    subscribe_again()
    remove_one_key_twice()
    undo_a_repeated_rule()
    publish_during_a_spoiled_draft()
    start_a_second_broker()
    restart()
  })
}

fn forget_the_newer_of_two_readings() {
  all_ok("a", ["TABLE kilns K1=north K2=north", "TABLE probes T=top"])
  all_ok("a", [`RULE up g1/{k}/{p} g2/{kilns:k}/{probes:p} -32 *5/9`])
  all_ok("a", ["PUB g1/K1/T 212", "PUB g1/K2/T 32"])
  expect send("b", "SUB s g2/#") == ["LAST s g2/north/top 0.00", "OK"]
  expect outcomes("a", ["FORGET g2/north/top", "FORGET g1/K2/T"]) == ["ERR missing", "OK"]
  expect receive("b").is_empty()
  expect send("b", "SUB u g2/# 0") == ["LAST u g2/north/top 100", "OK"]
}

fn trace_missing_keys() {
  expect send("a", "TRACE g1/K9/B") == ["START g1/K9/B", "MISS g1/K9/B up kilns K9", "OK"]
  expect send("a", "TRACE g1/K1/B") == ["START g1/K1/B", "MISS g1/K1/B up probes B", "OK"]
}

fn subscribe_again() {
  expect send("b", "UNSUB s\nSUB s g2/# 1") == ["OK", "LAST s g2/north/top 100.0", "OK"]
  all_ok("a", ["PUB g1/K1/T 50"])
  expect receive("b") == ["MSG u g2/north/top 10", "MSG s g2/north/top 10.0"]
}

fn remove_one_key_twice() {
  all_ok("a", ["UNTABLE kilns K2 K2"])
  expect send("a", "TABLES") == ["TABLE kilns K1=north", "TABLE probes T=top", "OK"]
}

fn undo_a_repeated_rule() {
  all_ok("a", ["RULE x p q *2", "RULE x p q *2", "UNDO"])
  expect rule_ids("a") == ["up", "x"]
  expect outcomes("a", ["UNDO"]) == ["ERR missing"]
}

fn publish_during_a_spoiled_draft() {
  expect outcomes("a", ["BEGIN", "BEGIN", "UNRULE up", "PUB g1/K1/T 212", "COMMIT"])
    == ["OK", "ERR in_use", "ERR spoiled", "OK", "ERR spoiled"]
  expect receive("b") == ["MSG u g2/north/top 100", "MSG s g2/north/top 100.0"]
  expect outcomes("a", ["BEGIN", "UNRULE x", "COMMIT", "COMMIT"])
    == ["OK", "OK", "OK", "ERR missing"]
  expect rule_ids("a") == ["up"]
}

fn start_a_second_broker() {
  expect run_command("--listen 127.0.0.1:8091").exit_code == 3
  all_ok("a", ["PING"])
}

fn restart() {
  since = checkpoint()
  send_sigterm()
  expect since.exit_codes() == [0]
  start([])
  expect rule_ids("later") == ["up"]
  all_ok("later", ["SUB s #"])
}
