// Tells each active supervisor that the relay has refused a manager's mail for good.
import server/backend { Tx }
import server/jobs { Job }
import ./in_charge
import ./mail_queue { Outcome }
import ./mailer { Mailer }
import ./mailing { Mailing, Topic }
import ./state { database }

data RefusalMails {}

RefusalMails is jobs.Queue {
  name = "refusal_mails"
  Value = Mailing
}

pub fn queue(edit tx: Tx, building_id: Str, topic: Topic) {
  RefusalMails {}.add(edit tx, building_id, Mailing(building_id, topic: topic))
}

// This mails no manager, so it has no refusal to report.
pub fn send_queued() {
  mail_queue.run(RefusalMails {}, send, (_, _, _, _) => {})
}

fn send(mailer: Mailer, job: Job<Mailing>) -> Outcome<Mailing> {
  mail = job.value
  building = database.state().buildings.get(mail.building_id) else return :done
  supervisors = in_charge.supervisors(database.members().list().items)
  topic = mail.topic else panic("a refusal is queued with its topic")
  (subject, text) = wording(building.premises.name, topic, "{mailer.site_url}/tonight")
  mail.send_to_each(mailer, supervisors, subject, text)
}

// This is given no keyholder and no number, since a mailbox is less private than the page.
fn wording(building: Str, topic: Topic, link: Href) -> (Text, Text) {
  text: Text = """
    The manager of {building} couldn't be mailed about {topic_text(topic)}.
    Their address was refused, so please reach them another way, or hand the building over:

    {link}
    """

  ("A building's manager couldn't be mailed", text)
}

table topic_text(topic: Topic) -> Str {
  :wrong_number => "a wrong number"
  :handover     => "being handed it"
}
