// Tells a manager by email that they've been handed a building.
import json { Json }
import server/backend { Tx }
import server/jobs { Job }
import ./in_charge
import ./mail_queue { Outcome }
import ./mailer { Mailer }
import ./refusal_mail
import ./state { State, database }

// `flagged` counts the people who were flagged at the handover, since a job can't read their rows.
pub data HandoverMail { building_id: Text, manager_id: Text, flagged: Int }

pub HandoverMail is Json { is_saved = true }

data HandoverMails {}

HandoverMails is jobs.Queue {
  name = "handover_mails"
  Value = HandoverMail
}

pub fn queue(edit tx: Tx, job: HandoverMail) { HandoverMails {}.add(edit tx, job.building_id, job) }

pub fn send_queued() { mail_queue.run(HandoverMails {}, send, report_refusal) }

fn send(mailer: Mailer, job: Job<HandoverMail>) -> Outcome<HandoverMail> {
  mail = job.value
  building = database.state().buildings.get(mail.building_id) else return :done
  manager = database.members().get(mail.manager_id) else return :done

  // If the mail had to wait, they may no longer be able to open its link.
  if not in_charge.is_in_charge(manager, building) { return :done }
  link: Href = "{mailer.site_url}/buildings/{mail.building_id}"
  text: Text = """
    Fire dispatch has made you the manager of the keyholder list for {building.premises.name}.
    {next_step(mail.flagged)}

    {link}
    """

  mailer.send_to_manager(manager.name, "You have a new keyholder list to keep", text)
}

fn report_refusal(edit _db: State, edit tx: Tx, mail: HandoverMail, _queued_at: Moment) {
  refusal_mail.queue(edit tx, mail.building_id, :handover)
}

table next_step(flagged: Int) -> Str {
  0    => "You can see it here:"
  1    => "It has a number to correct. That person won't be called until you do:"
  else => "It has numbers to correct. Those people won't be called until you do:"
}
