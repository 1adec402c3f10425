// The manager's side of a flag: being told of it, and correcting the number.
import editing { Draft }
import icons { Icon }
import widgets/dialog { Dialog }
import ../../src/flags { Report }
import ./flagging { report_text }
import ./layout { Field, FormButtons }

// Each person has one notice, which gives every flag that holds for them.
pub view WrongNumbers(building_id: Text, reports: List<Report>) {
  for theirs in by_person(reports) key theirs[0].keyholder_id {
    <WrongNumber building_id={building_id} reports={theirs}/>
  }
}

fn by_person(reports: [Report]) -> List<List<Report>> {
  var groups = Map<Text, List<Report>>()
  for report in reports { groups.get_or_insert(report.keyholder_id, []).push(report) }
  groups.values()
}

view WrongNumber(building_id: Text, reports: List<Report>) {
  live report = reports[0]
  var is_correcting = false

  <div class="wrong-number" role="status">
    <Icon name={icons.flag}/>
    <div>
      <strong>"{@report.name} doesn't count as cover until you correct {@report.phone}"</strong>
      for it in reports key it.flag_id { <small>{report_text(it)}</small> }
    </div>
    <button aria-label="Correct {@report.name}'s number" on.click={@is_correcting = true}>
      "Correct the number"
    </button>
  </div>
  if @is_correcting {
    <CorrectionDialog building_id={building_id} report={@report} on.close={@is_correcting = false}/>
  }
}

// A correction lifts the flag, and this dialog goes with it.
view CorrectionDialog(building_id: Text, report: Report, on.close) {
  var draft = Draft.of(report.phone)

  <Dialog aria-label="Correction" on.close={on.close()}>
    <form
      edits={edit @draft}
      key={report.keyholder_id}
      on.submit={await Server.flags.correct(building_id, report.keyholder_id, form)}
    >
      <h2>"What's {report.name}'s number?"</h2>
      <Field label="Phone" type="tel" value={edit @draft} required autocomplete="off"/>
      <FormButtons save="Save" on.cancel={on.close()}/>
    </form>
  </Dialog>
}
