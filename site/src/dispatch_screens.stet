// The dispatcher's desk: a search of every building, beside the one that's been picked.
import icons { Icon }
import router
import ../../src/dispatch { Place }
import ./call_sheet { Sheet }
import ./place_search { matching, only_match }
import ./shell { Shell }

view Desk(children: view()) in Shell {
  live places = await Server.dispatch.directory()
  var typed = ""
  live matches = matching(@places, @typed)
  live picked = router.segments().get(1)

  fn open_only_match() {
    if only_match(@places, @typed) is some(id) { router.push("/dispatch/{id}") }
  }

  <div class="desk" class.has-sheet={@picked is not none}>
    <div class="finder">
      <form role="search" on.submit={open_only_match()}>
        <input
          type="search"
          aria-label="Find a building"
          placeholder="Name or address"
          value={edit @typed}
          autocomplete="off"
          autofocus
        />
      </form>
      if @places.is_empty() {
        <p class="empty">"No manager has added a building yet."</p>
      } else if @matches.is_empty() {
        <p class="empty">"No building matches that."</p>
      }
      <ul aria-label="Buildings">
        for place in @matches row_height 58 {
          <PlaceRow place={place} is_picked={@picked == place.id}/>
        }
      </ul>
    </div>
    <div class="sheet-pane">
      if @picked is not none { <a class="back" href="/dispatch">"← All buildings"</a> }

      // The router keeps the last screen until the next has come, and that has other numbers.
      if router.shown_url() == router.url { children() } else { <Loading/> }
    </div>
  </div>
}

view PlaceRow(place: Place, is_picked: Bool) {
  <li>
    <a class="place" href="/dispatch/{place.id}" aria-current={if is_picked { "page" }}>
      <span><strong>{place.name}</strong><small>{place.address}</small></span>
      if place.available == 0 {
        <span class="badge danger">"Nobody"</span>
      } else {
        <span class="badge">"{place.available} to call"</span>
      }
    </a>
  </li>
}

view Loading() {
  <title>"Dispatch"</title>
  <div class="waiting"><p role="status">"Loading…"</p></div>
}

view DispatchScreen() at "/dispatch" in Desk {
  <title>"Dispatch"</title>
  <div class="waiting">
    <Icon name={icons.phone_call}/>
    <h1>"Where's the alarm?"</h1>
    <p class="muted">"Pick a building to see who can open up right now, in calling order."</p>
  </div>
}

view CallScreen(id: Text) at "/dispatch/{id}" in Desk {
  live sheet = await Server.dispatch.call_sheet(id)
  live inactive = await Server.dispatch.inactive_managers()

  <title>{@sheet.premises.name}</title>
  <Sheet building_id={id} sheet={@sheet} has_manager={not @inactive.has(@sheet.manager_id)}/>
}
