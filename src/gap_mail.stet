// Mails a manager the gaps that dispatch has told them about.
import json { Json }
import server/backend { Tx }
import server/jobs { Job }
import server/saved_state
import ../share/wall_clock { Minute }
import ../share/wording { day_and_clock_text, duration_text, gap_text, reasons_text }
import ./in_charge
import ./mail_queue { Outcome }
import ./mailer { Mailer }
import ./notice { Notice }
import ./outlook { ExplainedGap, end_of_outlook }
import ./state { State, database }

// It counts those who are out, and has no text, so that the mail can't name a keyholder.
pub data MailedGap { start: Minute, end: Minute, flagged: Int, away: Int, has_unlisted_hours: Bool }

pub MailedGap is Json { is_saved = true }

pub fn MailedGap.new(explained: ExplainedGap) -> MailedGap {
  MailedGap {
    start: explained.gap.start,
    end: explained.gap.end,
    flagged: explained.flagged.size,
    away: explained.away.size,
    has_unlisted_hours: explained.has_unlisted_hours,
  }
}

// How things stood at the press.
pub data GapMail {
  building_id: Text,
  building_name: Text,
  manager_id: Text,
  at: Minute,
  gaps: List<MailedGap>,
}

pub GapMail is Json { is_saved = true }

data GapMails {}

GapMails is jobs.Queue {
  name = "gap_mails"
  Value = GapMail
}

pub fn queue(edit tx: Tx, job: GapMail) { GapMails {}.add(edit tx, job.building_id, job) }

pub fn send_queued() { mail_queue.run(GapMails {}, send, report_refusal) }

fn send(mailer: Mailer, job: Job<GapMail>) -> Outcome<GapMail> {
  // Rule 14: a try sends one mail at most, and only to that building's active manager.
  claim Mailer.try_send.calls.size <= 1
  claim before Mailer.try_send(_, _, to, _, _, _) {
    last in_charge.is_in_charge(member, checked) returned true
      and member.name == to
      and any saved_state.Database<State>.state(_) returned db {
        db.buildings.row(job.value.building_id) == checked
      }
  }

  mail = job.value
  building = database.state().buildings.get(mail.building_id) else return :done
  manager = database.members().get(mail.manager_id) else return :done
  if not in_charge.is_in_charge(manager, building) { return :done }
  text = text_of(mail, "{mailer.site_url}/buildings/{mail.building_id}")

  // Every try sends the same mail, so with the key a mailbox can hide one that a crash has
  // repeated.
  mailer.send_to_manager(manager.name, subject, text, key: job.idempotency_key)
}

// A mail that had to wait may be refused after a later press, whose own mail may have arrived.
fn report_refusal(edit db: State, edit _tx: Tx, mail: GapMail, pressed_at: Moment) {
  if db.notices.get(mail.building_id) is some(notice) and notice.at == pressed_at {
    db.notices.put(mail.building_id, Notice { ..notice, is_refused: true })
  }
}

const subject = "Fire dispatch found a gap in your keyholders' cover"

fn text_of(mail: GapMail, link: Href) -> Text {
  lines = mail.gaps.map(gap => line_of(gap, end_of_outlook(mail.at)))
  """
    Fire dispatch asks you to look at the keyholder list for {mail.building_name}.
    As it stood on {day_and_clock_text(mail.at)}, nobody could open up at these times:

    {lines.join("\n")}

    You can see to it here:

    {link}
    """
}

fn line_of(gap: MailedGap, horizon: Minute) -> Text {
  var causes = List<Text>()
  if gap.flagged == 1 { causes.push("A keyholder's number is flagged.") }
  if gap.flagged > 1 {
    causes.push("{gap.flagged} keyholders' numbers are flagged.")
  }

  if gap.away == 1 { causes.push("A keyholder is away.") }
  if gap.away > 1 { causes.push("{gap.away} keyholders are away.") }
  (times, length) = (gap_text(gap.start, gap.end, horizon), duration_text(gap.end - gap.start))
  "- {times} ({length}). {reasons_text(causes, gap.has_unlisted_hours)}"
}
