// Which part of the job the panel shows. The player can go back and forth as they like.
import ./notebook
import ./session

pub table Stage | title: Str {
  drill         | "1. Drill"
  explain       | "2. Explain"
  tunnel        | "3. Tunnel"
}

pub var current = Stage.drill

task start_afresh {
  restart on session.current

  @current = :drill
}

pub fn go_to(next: Stage) {
  // A slider that's removed while it's held never says that it has been let go.
  notebook.keep_draft()
  @current = next
}
