// Pauses the built server until a notice on a hundred of the longest names is over 10 seconds late.
import exec
import tasks
import ./run { enter, fifty_word_name, send, start }

fn main() {
  server = start()
  (team, ann, bo) = (enter("/login", "policy"), enter("/join", "ann"), enter("/join", "bo"))
  _ = send(team.client, "PATCH", "/policy", `{"quiet_seconds":1,"notice_seconds":6}`)
  for number in 0..100 { _ = ann.ask("single", fifty_word_name(number), "granted") }
  _ = tasks.sleep(1100ms)

  id = bo.ask("single", fifty_word_name(0), "pending")
  if Exec.signal(server, :stop, false) is not :done { panic("the server wasn't paused") }
  _ = tasks.sleep(17s)
  if Exec.signal(server, :cont, false) is not :done { panic("the server didn't go on") }

  // The job has had its turn by now, and this fails unless the request is still pending.
  _ = tasks.sleep(2s)
  _ = send(ann.client, "POST", "/requests/{id}/reply", `{}`)
  if exec.stop(server, :term, 10s) is not :exited(0) { panic("the server didn't stop cleanly") }
}
