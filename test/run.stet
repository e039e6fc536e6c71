// A short check of the built broker on real sockets. It runs in an empty folder, with the program's
// path in PROGRAM and a free port in PORT.
import exec
import net
import settings
import unix

fn main() {
  program = Env.get("PROGRAM") else panic("PROGRAM isn't set")
  port = settings.port("PORT") else panic("PORT isn't set")
  command = exec.any_program(program, ["--listen", "127.0.0.1:{port}"])
  :started(server) = exec.start(command, exec.Start { output: :pipe, error: :inherit })
    else panic("the broker didn't start")
  if Exec.stream(server, :output)?.next() is none { panic("the broker didn't start") }

  var clients = List<net.Conn>()
  for _ in 0..100 { clients.push(net.connect("127.0.0.1", port)) }
  for number, client in clients { client.add("TABLE kilns K{number}=kiln{number}\n".bytes) }
  for client in clients {
    if (client.next() else []).utf8_lossy() != "OK\n" { panic("an entry wasn't confirmed") }
  }

  // On Windows, :term is a kill.
  stopped = exec.stop(server, :term, 10s)
  if stopped is not :exited(0) and Process.system() is not :windows {
    panic("the broker didn't stop cleanly")
  }
}
