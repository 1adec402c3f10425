// Mails each new flag to whoever can act on it, since they may not look for weeks otherwise.
import server/backend { Tx }
import server/jobs { Job }
import ./in_charge
import ./mail_queue { Outcome }
import ./mailer { Mailer }
import ./mailing { Mailing }
import ./refusal_mail
import ./state { State, database }

data FlagMails {}

FlagMails is jobs.Queue {
  name = "flag_mails"
  Value = Mailing

  // An earlier release's job holds just the building's id.
  fn read(saved: jobs.SavedJson) -> Mailing {
    if saved.text().starts_with("\{") { return saved.read<Mailing>() }
    Mailing(saved.text())
  }
}

pub fn queue(edit tx: Tx, building_id: Str) {
  FlagMails {}.add(edit tx, building_id, Mailing(building_id))
}

pub fn send_queued() { mail_queue.run(FlagMails {}, send, report_refusal) }

fn send(mailer: Mailer, job: Job<Mailing>) -> Outcome<Mailing> {
  mail = job.value
  building = database.state().buildings.get(mail.building_id) else return :done
  match in_charge.who_can_act(database.members().list().items, building.manager_id) {
    :manager(manager) => {
      if mail.has_reached(manager) { return :done }  // They were mailed as a supervisor.
      link: Href = "{mailer.site_url}/buildings/{mail.building_id}"
      (subject, text) = for_manager(building.premises.name, link)
      mailer.send_to_manager(manager.name, subject, text)
    }
    :supervisors(supervisors) => {
      (subject, text) = for_supervisor(building.premises.name, "{mailer.site_url}/tonight")
      mail.send_to_each(mailer, supervisors, subject, text)
    }
  }
}

fn report_refusal(edit _db: State, edit tx: Tx, mail: Mailing, _queued_at: Moment) {
  refusal_mail.queue(edit tx, mail.building_id, :wrong_number)
}

// These return a subject and a text. They're given no keyholder and no number, since a mailbox is
// less private than the page.
fn for_manager(building: Str, link: Href) -> (Text, Text) {
  text: Text = """
    A dispatcher has flagged a keyholder's number for {building}.
    Whoever it's flagged for won't be called until you correct it:

    {link}
    """

  ("Fire dispatch found a wrong number on your keyholder list", text)
}

fn for_supervisor(building: Str, link: Href) -> (Text, Text) {
  text: Text = """
    A dispatcher has flagged a keyholder's number for {building}.
    Nobody can correct it, so the building needs a new manager. You can hand it over here:

    {link}
    """

  ("A building with a wrong number needs a new manager", text)
}
