// Runs the built server with a hundred clients on real sockets, and then stops it.
import exec
import net
import settings
import unix

fn main() {
  program = Env.get("PROGRAM") else panic("PROGRAM isn't set")
  port = settings.port("PORT") else panic("PORT isn't set")
  command = exec.any_program(program, ["--listen", "127.0.0.1:{port}"])
  :started(server) = exec.start(command, exec.Start { output: :pipe, error: :inherit })
    else panic("the server didn't start")
  if Exec.stream(server, :output)?.next() is none { panic("the server didn't start") }

  var clients = List<net.Conn>(), replies = List<Text>()
  for _ in 0..100 { clients.push(net.connect("127.0.0.1", port)) }
  for client in clients { client.add("ADD bolt part\n".bytes) }
  for client in clients {
    replies.push((client.next() else panic("no reply")).utf8_lossy())
  }

  if replies.count(reply => reply == "OK\n") != 1 { panic("the part wasn't added exactly once") }
  if replies.count(reply => reply == "ERR exists bolt\n") != 99 { panic("wrong refusals") }

  // On Windows, :term is a kill.
  stopped = exec.stop(server, :term, 10s)
  if stopped is not :exited(0) and Process.system() is not :windows {
    panic("the server didn't stop cleanly")
  }
}
