// The dispatcher's side of a flag: raising one, and taking it back.
import calls { Seen }
import icons { Icon }
import widgets/dialog { Dialog }
import widgets/toasts
import ../../share/wording { day_and_clock_text }
import ../../src/flag { Problem }
import ../../src/flags { Dialed, Report }
import ./layout { Field, FormButtons }

// Whom the dispatcher rang, as their row was when the button was pressed.
pub data WrongCall { name: Text, seen: Seen<Dialed> }

pub view FlagDialog(building_id: Text, call: WrongCall, on.close) {
  <Dialog aria-label="Flag a wrong number" on.close={on.close()}>
    <form
      key={call.seen.value.keyholder_id}
      on.submit={
        await Server.flags.raise(building_id, call.seen, form)
        toasts.show("{call.name}'s number is flagged for the manager.", kind: :success)
        on.close()
      }
    >
      <h2>"Flag {call.seen.value.phone}?"</h2>
      <p>
        "{call.name} leaves the calling order until the manager corrects it. "
        "“{Problem.not_in_service.label}” goes for everyone on that number in this building."
      </p>
      <fieldset>
        <legend>"What happened?"</legend>
        for problem in Problem.all {
          <label>
            <input
              type="radio"
              name="problem"
              value={problem.name}
              checked={problem is :not_in_service}
            />
            {problem.label}
          </label>
        }
      </fieldset>
      <Field label="Note for the manager (optional)" name="note" autocomplete="off"/>
      <FormButtons save="Flag this number" on.cancel={on.close()}/>
    </form>
  </Dialog>
}

pub view FlaggedList(building_id: Text, reports: List<Report>, has_manager: Bool) {
  fn take_back(report: Report) {
    detail = taking_back_text(report, reports)
    if await dialog.confirm("Take this flag back?", detail, accept: "Yes, the number is right") {
      await Server.flags.take_back(building_id, report.flag_id)
    }
  }

  <h2>"Flagged, and waiting for {if has_manager { "the" } else { "a new" }} manager"</h2>
  <ul class="list" aria-label="Flagged numbers">
    for report in reports key "{report.keyholder_id} {report.flag_id}" {
      reason = if has_another(report, reports) { " ({report.problem.label})" } else { "" }
      <li>
        <Icon name={icons.flag} class="danger"/>
        <div>
          <span>"{report.name}, " <del>{report.phone}</del></span>
          <small>{report_text(report)}</small>
        </div>
        <button
          class="small"
          aria-label="Take back the flag on {report.name}{reason}"
          on.click={await take_back(report)}
        >
          "Take back"
        </button>
      </li>
    }
  </ul>
}

fn has_another(report: Report, reports: [Report]) -> Bool {
  reports.any(it => it.keyholder_id == report.keyholder_id and it.flag_id != report.flag_id)
}

// Says what becomes of each person whom the flag holds for.
fn taking_back_text(report: Report, reports: [Report]) -> Text {
  var sentences = List<Text>()
  if report.problem is :not_in_service {
    sentences.push("This goes for everyone on that number in this building.")
  }

  for it in reports {
    if it.flag_id != report.flag_id { continue }
    sentences.push(
      if has_another(it, reports) {
        "{it.name} stays out, under another flag."
      } else {
        "{it.name} will be called on {it.phone} again."
      }
    )
  }

  sentences.join(" ")
}

pub fn report_text(report: Report) -> Text {
  text: Text = "{report.problem.label}. Flagged by {report.raised_by} on {day_and_clock_text(report.raised_at)}."
  if report.note.is_blank() { text } else { "{text} “{report.note}”" }
}
