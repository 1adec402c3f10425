// Tells a manager by email that they've been handed a building.
import json { Json }
import server/backend { Tx }
import server/jobs
import ./in_charge
import ./mailer { Delivery, Mailer }
import ./refusal_mail
import ./state { State, database }

// `flagged` counts the people who were flagged at the handover, since a job can't read their rows.
pub data HandoverMail { building_id: Text, manager_id: Text, flagged: Int }

pub HandoverMail is Json { is_saved = true }

data HandoverMails {}

HandoverMails is jobs.Queue {
  name = "handover_mails"
  Value = HandoverMail
}

pub fn queue(edit tx: Tx, job: HandoverMail) { HandoverMails {}.add(edit tx, job.building_id, job) }

// Sends the queued mail until the server stops. account_mail.stet logs any fault in the settings.
pub fn send_queued() {
  mailer = Mailer() catch _ { return }
  HandoverMails {}.run(database, :one_peer, job => send(mailer, job.value), follow_up)
}

// Returns none if the mail is dropped.
fn send(mailer: Mailer, job: HandoverMail) -> Delivery? {
  building = try database.state().buildings.get(job.building_id)
  manager = try database.members().get(job.manager_id)

  // If the mail had to wait, they may no longer be able to open its link.
  if not in_charge.is_in_charge(manager, building) { return none }
  link: Href = "{mailer.site_url}/buildings/{job.building_id}"
  text: Text = """
    Fire dispatch has made you the manager of the keyholder list for {building.premises.name}.
    {next_step(job.flagged)}

    {link}
    """

  mailer.send_to_manager(manager.name, "You have a new keyholder list to keep", text)
}

fn follow_up(edit _db: State, edit tx: Tx, job: HandoverMail, delivery: Delivery?) {
  if delivery is some(:refused) { refusal_mail.queue(edit tx, job.building_id, :handover) }
}

table next_step(flagged: Int) -> Str {
  0    => "You can see it here:"
  1    => "It has a number to correct. That person won't be called until you do:"
  else => "It has numbers to correct. Those people won't be called until you do:"
}
