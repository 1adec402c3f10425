// Tells each active supervisor that the relay has refused a manager's mail for good.
import json { Json }
import server/backend { Tx }
import server/jobs
import ./in_charge
import ./mailer { Mailer }
import ./state { State, database }

// What the manager's mail was about.
pub type Topic = wrong_number | handover

pub Topic is Json { is_saved = true }

// The supervisors are looked up at each try. `told` has already been mailed.
data RefusalMail { building_id: Text, topic: Topic, told: List<Text> = [] }

RefusalMail is Json { is_saved = true }

data RefusalMails {}

RefusalMails is jobs.Queue {
  name = "refusal_mails"
  Value = RefusalMail
}

pub fn queue(edit tx: Tx, building_id: Str, topic: Topic) {
  RefusalMails {}.add(edit tx, building_id, RefusalMail { building_id, topic })
}

// Sends the queued mail until the server stops. account_mail.stet logs any fault in the settings.
pub fn send_queued() {
  mailer = Mailer() catch _ { return }
  RefusalMails {}.run(database, :one_peer, job => send(mailer, job.value), queue_rest)
}

// Returns a job for those whose mail the relay didn't take, if there are any.
fn send(mailer: Mailer, job: RefusalMail) -> RefusalMail? {
  building = try database.state().buildings.get(job.building_id)
  supervisors = in_charge.supervisors(database.members().list().items)
  (subject, text) = wording(building.premises.name, job.topic, "{mailer.site_url}/tonight")
  RefusalMail { ..job, told: try mailer.send_to_each(supervisors, job.told, subject, text) }
}

fn queue_rest(edit _db: State, edit tx: Tx, _done: RefusalMail, rest: RefusalMail?) {
  if rest is some(job) { RefusalMails {}.add(edit tx, job.building_id, job) }
}

// This is given no keyholder and no number, since a mailbox is less private than the page.
fn wording(building: Str, topic: Topic, link: Href) -> (Text, Text) {
  text: Text = """
    The manager of {building} couldn't be mailed about {topic_text(topic)}.
    Their address was refused, so please reach them another way, or hand the building over:

    {link}
    """

  ("A building's manager couldn't be mailed", text)
}

table topic_text(topic: Topic) -> Str {
  :wrong_number => "a wrong number"
  :handover     => "being handed it"
}
