// Mails each new flag to whoever can act on it, since they may not look for weeks otherwise.
import error
import json { Json }
import server/backend { Tx }
import server/jobs
import ./in_charge
import ./mail_settings { Mailer }
import ./state { State, database }

// Who should hear is looked up at each try, in case that's changed. `told` has already been mailed.
data FlagMail { building_id: Text, told: List<Text> = [] }

FlagMail is Json { is_saved = true }

data FlagMails {}

FlagMails is jobs.Queue {
  name = "flag_mails"
  Value = FlagMail

  // An earlier release's job holds just the building's id.
  fn read(saved: jobs.SavedJson) -> FlagMail {
    if saved.text().starts_with("\{") { return saved.read<FlagMail>() }
    FlagMail { building_id: saved.text() }
  }
}

pub fn queue(edit tx: Tx, building_id: Str) {
  FlagMails {}.add(edit tx, building_id, FlagMail { building_id })
}

// Sends the queued mail until the server stops. account_mail.stet logs any fault in the settings.
pub fn send_queued() {
  (mailer, site_url) = (mail_settings.mailer(), mail_settings.site_url()) catch _ { return }
  FlagMails {}.run(database, :one_peer, job => send(mailer, site_url, job.value), queue_rest)
}

// If the relay takes only some of the mails, this returns a job for the rest. So one full mailbox
// neither holds up the others, nor has them mailed again.
fn send(mailer: Mailer, site_url: Href, job: FlagMail) -> FlagMail? {
  building = try database.state().buildings.get(job.building_id)
  able = in_charge.who_can_act(database.members().list().items, building.manager_id)
  if able.is_empty() {
    fail error.other("there's no active manager or supervisor to tell")
  }

  var rest = copy job, failures = List<error.Verdict<Text>>()
  for member in able {
    if job.told.has(member.id) { continue }
    (subject, text) = if in_charge.is_active(member, :manager) {
      for_manager(building.premises.name, "{site_url}/buildings/{job.building_id}")
    } else {
      for_supervisor(building.premises.name, "{site_url}/tonight")
    }

    verdict = mailer.try_send(member.name, subject, text)
    if verdict is :done(_) { rest.told.push(member.id) } else { failures.push(verdict) }
  }

  first_failure = try failures.first()
  if rest.told == job.told {
    // The job is only given up if nobody's mail is worth another try.
    jobs.require_sent(failures.first_where(it => it is not :give_up(_, _)) else first_failure)
  }

  rest
}

fn queue_rest(edit _db: State, edit tx: Tx, _done: FlagMail, rest: FlagMail?) {
  if rest is some(job) { FlagMails {}.add(edit tx, job.building_id, job) }
}

// These return a subject and a text. They're given no keyholder and no number, since a mailbox is
// less private than the page.
fn for_manager(building: Str, link: Href) -> (Text, Text) {
  text: Text = """
    A dispatcher has flagged a keyholder's number for {building}.
    Whoever it's flagged for won't be called until you correct it:

    {link}
    """

  ("Fire dispatch found a wrong number on your keyholder list", text)
}

fn for_supervisor(building: Str, link: Href) -> (Text, Text) {
  text: Text = """
    A dispatcher has flagged a keyholder's number for {building}.
    Nobody can correct it, so the building needs a new manager. You can hand it over here:

    {link}
    """

  ("A building with a wrong number needs a new manager", text)
}
