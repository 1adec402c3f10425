// A building's keyholders, which its manager drags into calling order.
import calls
import icons { Icon }
import extra/sortable { Sortable }
import widgets/dialog
import ../../share/duty { duties_text }
import ../../share/wall_clock { Minute }
import ../../share/wording { absence_text, shift_text }
import ../../src/availability { Status }
import ../../src/keyholders { Standing }
import ./extra_hours_forms { ExtraHoursDialog, ExtraHoursLabel }
import ./keyholder_forms { EditKeyholderDialog, NewKeyholderDialog }
import ./time_away { AbsenceLabel, StandInDialog, TimeAwayDialog }

type Task =
  | add
  | change(id: Text)
  | add_time_away(id: Text)
  | choose_stand_in(absence_id: Text)
  | add_extra_hours(id: Text)

pub view KeyholderList(building_id: Text, saved: List<Standing>, now: Minute) {
  // A dropped row stays where it was put while the move is being saved.
  live shown =
    with_moves(saved, Server.keyholders.move.pending.map(call => (call.args.id, call.args.before)))
  var open: Task? = none

  <section aria-label="Keyholders">
    <header>
      <hgroup>
        <h2>"Keyholders"</h2>
        <p>"Dispatch calls whoever is available, from the top. Drag a row to change the order."</p>
      </hgroup>
      <button class="primary" on.click={@open = :add}>
        <Icon name={icons.plus}/>"Add a keyholder"
      </button>
    </header>
    if saved.is_empty() {
      <p class="empty">
        "Nobody is listed, so dispatch has no one to call. Add your first keyholder."
      </p>
    }
    <Sortable
      class="keyholders"
      items={@shown}
      id={it => it.listed.id}
      name={it => it.listed.details.name}
      label="Calling order"
      by_handle_only
      hidden={saved.is_empty()}
      on.move={Server.keyholders.move(building_id, value.id, value.before)}
    >
      view row(standing) {
        <KeyholderRow
          building_id={building_id}
          standing={standing}
          people={saved}
          now={now}
          on.open={@open = value}
        />
      }
    </Sortable>
    if @open is some(:add) {
      <NewKeyholderDialog building_id={building_id} on.close={@open = none}/>
    }
    for standing in saved key standing.listed.id {
      listed = standing.listed
      if @open == :change(listed.id) {
        <EditKeyholderDialog building_id={building_id} listed={listed} on.close={@open = none}/>
      } else if @open == :add_time_away(listed.id) {
        <TimeAwayDialog
          building_id={building_id}
          listed={listed}
          people={saved}
          now={now}
          on.close={@open = none}
        />
      } else if standing.absences.first_where(it => @open == :choose_stand_in(it.id))
          is some(absence) {
        <StandInDialog
          building_id={building_id}
          listed={listed}
          absence={absence}
          people={saved}
          now={now}
          on.close={@open = none}
        />
      }
    }
    if @open is some(:add_extra_hours(id)) {
      <ExtraHoursDialog
        building_id={building_id}
        people={saved}
        opening={:for_person(id)}
        now={now}
        on.close={@open = none}
      />
    }
  </section>
}

fn with_moves(take rows: List<Standing>, moves: [(Text, Text?)]) -> List<Standing> {
  for (id, before) in moves {
    moved = rows.remove(rows.find_where(row => row.listed.id == id) else continue)
    rows.insert(rows.find_where(row => row.listed.id == before) else rows.size, moved)
  }

  rows
}

view KeyholderRow(
  building_id: Text,
  standing: Standing,
  people: List<Standing>,
  now: Minute,
  on.open: Task,
) {
  live listed = standing.listed
  live name = @listed.details.name
  live decision = calls.deciding_on(@listed)

  fn remove() {
    warned_of = standing.duties.map(it => it.absence_id)
    detail: Text = if warned_of.is_empty() {
      ""
    } else {
      "{@name} stands in for {duties_text(standing.duties)}. That time away will have no stand-in."
    }

    if await dialog.confirm(
      "Take {@name} off the list?",
      detail,
      accept: "Remove",
      is_destructive: true,
    ) {
      await Server.keyholders.remove(building_id, @decision.seen, warned_of)
    }
  }

  <div class="keyholder">
    <div class="who">
      <div class="row"><strong>{@name}</strong><StatusNow status={standing.status}/></div>
      <span class="phone">{@listed.details.phone}</span>
      if not @listed.details.note.is_blank() { <small class="muted">{@listed.details.note}</small> }
    </div>
    <div class="when">
      if @listed.details.hours.is_empty() { <span class="shift">"Reserve"</span> }
      for line in @listed.details.hours { <span class="shift">{shift_text(line)}</span> }
      for extra in standing.extra_hours {
        <ExtraHoursLabel building_id={building_id} listed={@listed} extra={extra} now={now}/>
      }
      for duty in standing.duties {
        <span class="dated duty">
          <Icon name={icons.user_round_check}/>
          "Standing in for {duty.name}, {absence_text(duty.start, duty.end, now)}"
        </span>
      }
      for absence in standing.absences {
        <AbsenceLabel
          building_id={building_id}
          listed={@listed}
          absence={absence}
          people={people}
          now={now}
          on.choose_stand_in={on.open(:choose_stand_in(absence.id))}
        />
      }
    </div>
    <div class="row buttons">
      <button
        class="small"
        aria-label="Add time away for {@name}"
        on.click={on.open(:add_time_away(@listed.id))}
      >
        "Add time away"
      </button>
      <button
        class="small"
        aria-label="Add extra hours for {@name}"
        on.click={on.open(:add_extra_hours(@listed.id))}
      >
        "Add extra hours"
      </button>
      <button class="small" aria-label="Edit {@name}" on.click={on.open(:change(@listed.id))}>
        "Edit"
      </button>
      <button class="ghost icon small" aria-label="Remove {@name}" on.click={await remove()}>
        <Icon name={icons.trash}/>
      </button>
    </div>
  </div>
}

view StatusNow(status: Status) {
  match status {
    :available => <span class="status success">"Available now"</span>
    :off_duty => <span class="status muted">"Off duty"</span>
    :away => <span class="status warning">"Away now"</span>
    :flagged => <span class="status danger">"Wrong number"</span>
  }
}
