// The daily pass, at midnight UTC. One copy of the server makes it, and a pass that was missed is
// made when a server next starts.
import server/jobs_sql
import ./access

pub fn run() {
  jobs_sql.every("publish cells", 24h, tx => {
    tx.execute("""
      update {access.unpublished_cells_for_job()} set published_at = now()
      where embargo_until < (now() at time zone 'UTC')::date
      """)
  })
}
