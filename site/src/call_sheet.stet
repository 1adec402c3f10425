// Whom to call for one building, right now.
import calls
import icons { Icon }
import ../../share/phone { dial_link }
import ../../share/wall_clock { Minute }
import ../../share/wording { clock_text, names_text, past_text, when_text }
import ../../src/dispatch { CallSheet, Contact }
import ../../src/flags { Dialed }
import ./flagging { FlagDialog, FlaggedList, WrongCall }

pub view Sheet(building_id: Text, sheet: CallSheet, has_manager: Bool) {
  // This is a copy, so that the dialog stays open if that person's hours end meanwhile.
  var flagging: WrongCall? = none

  <hgroup>
    <h1>{sheet.premises.name}</h1>
    <p>{sheet.premises.address}</p>
  </hgroup>
  if not sheet.premises.directions.is_blank() {
    <p class="directions"><Icon name={icons.signpost}/><span>{sheet.premises.directions}</span></p>
  }
  if sheet.contacts.is_empty() {
    <div class="nobody" role="status">
      <Icon name={icons.phone_off}/>
      <strong>"Nobody is available at {clock_text(sheet.now)}"</strong>
    </div>
  } else {
    <h2>"Call in this order, as of {clock_text(sheet.now)}"</h2>
    <ol aria-label="Calling order">
      for contact in sheet.contacts {
        <ContactRow contact={contact} now={sheet.now} on.flag={@flagging = value}/>
      }
    </ol>
  }
  if sheet.relief is some(relief) {
    <p class="relief">
      "Next to be available: {relief.name}, from {when_text(relief.from, sheet.now)}."
    </p>
  } else if sheet.contacts.is_empty() {
    <p class="relief">"Nobody is due in the coming two weeks."</p>
  }
  if not sheet.flagged.is_empty() {
    <FlaggedList building_id={building_id} reports={sheet.flagged} has_manager={has_manager}/>
  }
  <small class="kept-by muted">
    if has_manager { "{sheet.manager} keeps this list." } else { <NoActiveManager/> }
    " Last checked on {past_text(sheet.checked_at, sheet.now)}."
  </small>
  if @flagging is some(call) {
    <FlagDialog building_id={building_id} call={call} on.close={@flagging = none}/>
  }
}

pub view NoActiveManager() { <span class="badge warning">"No active manager"</span> }

view ContactRow(contact: Contact, now: Minute, on.flag: WrongCall) {
  live decision = calls.deciding_on(Dialed { keyholder_id: contact.id, phone: contact.phone })

  <li>
    <div class="person">
      <strong>{contact.name}</strong>
      if not contact.stands_in_for.is_empty() {
        <span class="standing-in">"Standing in for {names_text(contact.stands_in_for)}"</span>
      }
      if not contact.note.is_blank() { <span>{contact.note}</span> }
      if contact.until is some(until) {
        <small class="muted">"Until {when_text(until, now)}"</small>
      }
    </div>
    <a class="dial" href={dial_link(contact.phone)}>{contact.phone}</a>
    <button
      class="small"
      aria-label="Flag {contact.name}'s number as wrong"
      on.click={on.flag(WrongCall { name: contact.name, seen: @decision.seen })}
    >
      <Icon name={icons.flag}/>"Flag as wrong"
    </button>
  </li>
}
