// Who last told a building's manager about its gaps, and when. It's kept apart from the building,
// which a dispatcher never writes to. `is_refused` is set if the relay refuses the mail for good.
pub data Notice { user_id: Text, at: Moment, is_refused: Bool = false }

// Nobody tells the manager again while this is true. It counts from the minute that's shown.
pub fn Notice.is_recent(self, now: Moment) -> Bool { now < @at.round_down(1m) + 12h }
