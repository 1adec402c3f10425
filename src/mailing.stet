// A waiting mail that may go to several supervisors. It keeps track of who has had it, so that one
// full mailbox neither holds up the others, nor has them mailed again.
import error
import json { Json }
import server/jobs
import server/members { Member }
import ./mail_queue { Outcome }
import ./mailer { Mailer }

// What the manager's refused mail was about.
pub type Topic = wrong_number | handover

pub Topic is Json { is_saved = true }

// Who should hear is looked up at each try, in case that's changed. `told` has the ids of those
// who have been mailed. Only a mail about a refusal has a `topic`.
pub type Mailing {
  pub readonly building_id: Text,
  pub readonly topic: Topic? = none,
  told: List<Text> = [],
}

pub Mailing is Json { is_saved = true }

pub fn Mailing.new(building_id: Str, topic: Topic? = none) -> Mailing {
  Mailing { building_id, topic }
}

pub fn Mailing.has_reached(self, member: Member) -> Bool { @told.has(member.id) }

// Makes a job's try at mailing each supervisor whom it hasn't reached, and fails if the relay takes
// none of those mails.
pub fn Mailing.send_to_each(
  self,
  mailer: Mailer,
  supervisors: [Member],
  subject: Str,
  text: Str,
) -> Outcome<Mailing> {
  if supervisors.is_empty() { fail error.other("there's no active supervisor to tell") }
  var told = copy @told, failures = List<error.Verdict<Text>>()
  for member in supervisors {
    if @has_reached(member) { continue }
    verdict = mailer.try_send(:supervisor, member.name, subject, text)
    if verdict is :done(_) { told.push(member.id) } else { failures.push(verdict) }
  }

  first_failure = failures.first() else return :done
  if told == @told {
    // The job is only given up if nobody's mail is worth another try.
    jobs.require_sent(failures.first_where(it => it is not :give_up(_, _)) else first_failure)
  }

  :rest(@building_id, Mailing { ..self, told })
}
