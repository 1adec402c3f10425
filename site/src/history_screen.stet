// What has been done to a building, newest first.
import avatar { Avatar }
import ../../share/wording { past_text }
import ../../src/buildings
import ../../src/center
import ../../src/history
import ./shell { Shell }

view HistoryScreen(id: Text, before: Text? = none) at "/buildings/{id}/history" in Shell {
  live building = await Server.buildings.one(id)
  live page = await Server.history.page(id, before)
  live clock = await Server.center.clock()

  <title>"History of {@building.premises.name}"</title>
  <hgroup>
    <h1>"History"</h1>
    <p><a href="/buildings/{id}">"← {@building.premises.name}"</a></p>
  </hgroup>
  <ul class="list" aria-label="History">
    for line in @page.lines {
      <li>
        <Avatar name={line.person}/>
        <div>
          <span>{line.text}</span><small>"{line.person} · {past_text(line.at, @clock.now)}"</small>
        </div>
      </li>
    }
  </ul>
  <nav class="row">
    if before is not none { <a href="/buildings/{id}/history">"Newest"</a> }
    if @page.next is some(next) {
      <a href="/buildings/{id}/history?before={next}" class="end">"Older"</a>
    }
  </nav>
}
