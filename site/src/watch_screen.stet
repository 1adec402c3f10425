// Every building's next 24 hours, with the worst covered first.
import extra/data_table { DataTable }
import ../../share/wall_clock { Minute, minutes_per_day }
import ../../share/wording { duration_text, refused_text, told_text, when_text }
import ../../src/account
import ../../src/dispatch
import ../../src/notices
import ../../src/roles { Role }
import ../../src/watch_list { Row }
import ./call_sheet { NoActiveManager }
import ./handing_over { HandOverDialog }
import ./shell { Shell }

view WatchScreen() at "/tonight" in Shell {
  live watch = await Server.watch_list.next_day()
  live inactive = await Server.dispatch.inactive_managers()
  live me = await Server.account.me()
  live columns = columns_for(@me.role)
  live table =
    data_table.table(@watch.rows, row => row.id, @columns, default_sort: "-minutes_uncovered,name")
  live with_gaps = @watch.rows.count(row => not row.gaps.is_empty())
  var handing_over: Text? = none

  <title>"Tonight"</title>
  <hgroup>
    <h1>"Tonight"</h1>
    <p>"Buildings with a gap in the next 24 hours: {@with_gaps} of {@watch.rows.size}"</p>
  </hgroup>
  <DataTable table={@table} label="Buildings" empty="No manager has added a building yet.">
    view cell(row, field) {
      match field {
        "name" => <div class="two-lines">
          <a href="/dispatch/{row.id}">{row.name}</a><small class="muted">{row.address}</small>
        </div>
        "strip" => <Strip
          row={row}
          now={@watch.now}
          has_manager={not @inactive.has(row.manager_id)}
        />
        "minutes_uncovered" => if row.gaps.is_empty() {
          "–"
        } else {
          {duration_text(row.minutes_uncovered)}
        }
        "flagged" => if row.flagged == 0 {
          "–"
        } else {
          <span class="badge danger">"{row.flagged}"</span>
        }
        "actions" => <button
          class="small"
          aria-label="Hand over {row.name}"
          on.click={@handing_over = row.id}
        >
          "Hand over"
        </button>
        else => <div class="two-lines">
          <span>{row.manager}</span>
          if @inactive.has(row.manager_id) { <NoActiveManager/> }
          if row.is_check_due { <small class="warning">"List is due for a check"</small> }
        </div>
      }
    }
  </DataTable>
  if @watch.rows.first_where(it => it.id == @handing_over) is some(row) {
    <HandOverDialog row={row} on.close={@handing_over = none}/>
  }
}

fn columns_for(role: Role) -> List<data_table.Column> {
  var columns: List<data_table.Column> = [
    data_table.column("name", "Building", cell_class: "wrap", also_shows: ["address"]),
    data_table.column("strip", "Next 24 hours", has_data: false),
    data_table.column("minutes_uncovered", "Without cover", searchable: false),
    data_table.column("flagged", "Wrong numbers", searchable: false),
    data_table.column("manager", "Manager", filter: true),
  ]
  if role is :supervisor {
    columns.push(data_table.actions_column("Hand over", width: 112))
  }

  columns
}

view Strip(row: Row, now: Minute, has_manager: Bool) {
  <div class="two-lines">
    <svg
      class="strip"
      viewBox="0 0 {minutes_per_day} 1"
      preserveAspectRatio="none"
      aria-hidden="true"
    >
      for gap in row.gaps {
        <rect x={gap.start - now} width={gap.end - gap.start} height="1"/>
      }
    </svg>
    <div class="under-strip">
      <small class="muted">
        match row.gaps.first()?.start {
          none => "Covered"
          some(start) if start == now => "Nobody now"
          some(start) => "Nobody from {when_text(start, now)}"
        }
      </small>
      if row.told?.is_refused == true {
        <small class="danger">{refused_text}</small>
      } else if row.told is some(told) {
        <small>{told_text(told.person, told.at, now)}</small>
      } else if has_manager and not row.gaps.is_empty() {
        <button
          class="small"
          aria-label="Tell the manager about {row.name}"
          on.click={await Server.notices.tell_manager(row.id)}
        >
          "Tell the manager"
        </button>
      }
    </div>
  </div>
}
