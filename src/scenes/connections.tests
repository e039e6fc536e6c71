// What ends a connection, and what doesn't.
import server/scenarios { checkpoint, send_sigterm, wait, write_bytes }
import ../main { receive, send, with_server }

with scenarios

test "a mistake in a command leaves the connection open" {
  with_server(() => {
    expect send("a", "TABLE kilns") == ["ERR syntax write TABLE table key=value ..."]
    expect send("a", "TABLE kilns K1") == ["ERR syntax an entry is key=value"]
    expect send("a", "TABLE kilns K1=a K1=b") == ["ERR syntax the key K1 is given twice"]
    expect send("a", "\r\nTABLES\r") == ["OK"]
  })
}

test "a line that isn't a command closes the connection, and the lines after it aren't run" {
  with_server(() => {
    reply = write_bytes("stranger", "HELLO\nTABLE kilns K1=north\n", 1s)
    expect reply.bytes() == "ERR unknown that isn't a command\n" and reply.is_closed()
    expect send("a", "TABLES") == ["OK"]
  })
}

test "a line that's too long closes the connection" {
  with_server(() => {
    expect send("a", "TABLES".pad_end(16_384)) == ["OK"]
    expect send("a", "TABLES".pad_end(16_385)) == ["BYE too_long"]
  })
}

test "a silent client is dropped after an hour, unless it has subscribed" {
  with_server(() => {
    expect send("silent", "PING") == ["OK"] and send("listener", "SUB s x") == ["OK"]
    wait(61m)
    expect receive("silent") == ["BYE idle"]
    expect send("kiln", "PUB x 1") == ["OK"] and receive("listener") == ["MSG s x 1.00"]
  })
}

test "a shutdown doesn't wait for an idle client" {
  with_server(() => {
    expect send("a", "TABLES") == ["OK"]
    since = checkpoint()
    send_sigterm()
    expect since.exit_codes() == [0]
    expect checkpoint().at - since.at < 1000
    expect receive("a") == ["BYE shutdown"]
  })
}
