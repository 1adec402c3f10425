// Runs a queue of mail about buildings. Each kind of mail says how to make a try, and how to tell
// the center if the manager's mail is refused.
import error
import server/backend { Tx }
import server/jobs { Job }
import ./mailer { Mailer }
import ./state { State, database }

// How a try ended, if it didn't fail. A mail is `done` once it's sent, or is no longer wanted.
// `refused` is for good, and only for a manager's. `rest` is a new job for those who are still to
// be mailed.
pub type Outcome<Mail> = done | refused | rest(building_id: Text, mail: Mail)

// Sends the queue's mail until the server stops. `report_refusal` is also told when it was queued.
pub fn run<Q: jobs.Queue>(
  queue: Q,
  send: concurrent fn(Mailer, Job<Q.Value>) -> Outcome<Q.Value> fails error.Error,
  report_refusal: fn(edit State, edit Tx, Q.Value, Moment),
) {
  mailer = Mailer() catch _ { return }  // account_mail.stet logs any fault in the settings.
  queue.run(
    database,
    :one_peer,
    job => (send(mailer, job), job.added_at),
    (db, tx, mail, (outcome, queued_at)) => match outcome {
      :done => {}
      :refused => report_refusal(edit db, edit tx, mail, queued_at)
      :rest(building_id, rest) => queue.add(edit tx, building_id, rest)
    },
  )
}
