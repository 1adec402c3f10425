// Mails each new flag to whoever can act on it, since they may not look for weeks otherwise.
import json { Json }
import server/backend { Tx }
import server/jobs { Job }
import ./in_charge
import ./mail_queue { Outcome }
import ./mailer { Mailer }
import ./refusal_mail
import ./state { State, database }

// Who should hear is looked up at each try, in case that's changed. `told` has already been mailed.
data FlagMail { building_id: Text, told: List<Text> = [] }

FlagMail is Json { is_saved = true }

data FlagMails {}

FlagMails is jobs.Queue {
  name = "flag_mails"
  Value = FlagMail

  // An earlier release's job holds just the building's id.
  fn read(saved: jobs.SavedJson) -> FlagMail {
    if saved.text().starts_with("\{") { return saved.read<FlagMail>() }
    FlagMail { building_id: saved.text() }
  }
}

pub fn queue(edit tx: Tx, building_id: Str) {
  FlagMails {}.add(edit tx, building_id, FlagMail { building_id })
}

pub fn send_queued() { mail_queue.run(FlagMails {}, send, report_refusal) }

fn send(mailer: Mailer, job: Job<FlagMail>) -> Outcome<FlagMail> {
  mail = job.value
  building = database.state().buildings.get(mail.building_id) else return :done
  able = in_charge.who_can_act(database.members().list().items, building.manager_id)
  if able is [manager] and in_charge.is_active(manager, :manager) {
    if mail.told.has(manager.id) { return :done }
    link: Href = "{mailer.site_url}/buildings/{mail.building_id}"
    (subject, text) = for_manager(building.premises.name, link)
    return mailer.send_to_manager(manager.name, subject, text)
  }

  (subject, text) = for_supervisor(building.premises.name, "{mailer.site_url}/tonight")
  told = mailer.send_to_each(able, mail.told, subject, text) else return :done
  :rest(mail.building_id, FlagMail { ..mail, told })
}

fn report_refusal(edit _db: State, edit tx: Tx, mail: FlagMail, _queued_at: Moment) {
  refusal_mail.queue(edit tx, mail.building_id, :wrong_number)
}

// These return a subject and a text. They're given no keyholder and no number, since a mailbox is
// less private than the page.
fn for_manager(building: Str, link: Href) -> (Text, Text) {
  text: Text = """
    A dispatcher has flagged a keyholder's number for {building}.
    Whoever it's flagged for won't be called until you correct it:

    {link}
    """

  ("Fire dispatch found a wrong number on your keyholder list", text)
}

fn for_supervisor(building: Str, link: Href) -> (Text, Text) {
  text: Text = """
    A dispatcher has flagged a keyholder's number for {building}.
    Nobody can correct it, so the building needs a new manager. You can hand it over here:

    {link}
    """

  ("A building with a wrong number needs a new manager", text)
}
