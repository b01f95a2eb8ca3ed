// The daily pass, at midnight UTC. One copy of the server makes it, and a pass that was missed is
// made when a server next starts.
import server/db
import server/jobs
import server/jobs_sql
import ./access

data Passes {}
Passes is jobs_sql.Queue<Text> { name = "passes" }

// A timer's step is serializable, so it only adds a job. A long pass at that level would lose a
// conflict to some upload on every try.
pub fn schedule() {
  jobs_sql.every("publish cells", 24h, tx => Passes {}.add(edit tx, "lab", "publish cells"))
}

pub fn run() {
  options = jobs.Options { waits: [10s], give_up: :not_ever, try_timeout: 30m, poll_interval: 5s }
  Passes {}.run_calls(:exact, (_: Text, _: jobs.Job<Text>) => publish_due_cells(), options)
}

// Read committed is enough, since this is one statement, and each row decides for itself.
fn publish_due_cells() {
  db.read_committed(tx => tx.execute("""
    update {access.unpublished_cells_for_job()} set published_at = now()
    where embargo_until < (now() at time zone 'UTC')::date
    """))
}
