// Checks that a second server won't start on data that's in use, and leaves the first alone.
import exec
import tasks
import ./harness { check, connect_editor, free_port, launch, start_server, stop_server }

fn main() {
  first = start_server(free_port(0), open_files: 600)
  second = launch(free_port(1), data_of: free_port(0), open_files: 600)
  ending = tasks.limit_waits(1m, () => exec.wait_for_end(second))
  check(ending is :exited(3), "the second server didn't exit with 3")

  var desk = connect_editor(free_port(0))
  check(desk.ask("PING") == "OK", "the first server stopped answering")
  stop_server(first)
}
