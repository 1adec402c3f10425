// Tells a manager by email that a number was flagged, since they may not look for weeks otherwise.
import error
import smtp
import server/backend { Tx }
import server/jobs
import server/mail
import ./mail_settings
import ./state { database }

// A job holds only the building's id. The manager is looked up at each try, in case that's changed.
data FlagMails {}

FlagMails is jobs.Queue { name = "flag_mails" }

pub fn queue(edit tx: Tx, building_id: Str) { FlagMails {}.add(edit tx, building_id, building_id) }

// Sends the queued mail until the server stops. account_mail.stet logs any fault in the settings.
pub fn send_queued() {
  (mailer, site_url) = (mail_settings.mailer(), mail_settings.site_url()) catch _ { return }
  FlagMails {}.run_calls(database, :one_peer, job => send(mailer, site_url, job.value))
}

// The mail names no keyholder and no number, since a mailbox is less private than the page.
fn send(mailer: mail_settings.Mailer, site_url: Href, building_id: Str) {
  building = database.state().buildings.get(building_id) else return
  manager = database.members().get(building.manager_id) else return
  if manager.disabled { return }
  address = smtp.Address.parse_international(manager.name)
    else fail jobs.give_up(error.other("the manager's address isn't valid"))
  link: Href = "{site_url}/buildings/{building_id}"
  message = smtp.Mail {
    sender: smtp.Mailbox { name: "", address: mailer.sender },
    to: [smtp.Mailbox { name: "", address }],
    subject: "Fire dispatch found a wrong number on your keyholder list",
    text: """
      A dispatcher has flagged a keyholder's number for {building.premises.name}.
      That person won't be called until you correct it:

      {link}
      """,
  }

  jobs.require_sent(mail.try_send_smtp(mailer.relay, "", message))
}
