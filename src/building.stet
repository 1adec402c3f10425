// A building as it's saved. A form shows the message that follows each `where`.

pub type BuildingName = Text
  where not it.is_blank() and it.char_count() <= 80, "Enter a name of up to 80 characters."

pub type Address = Text
  where not it.is_blank() and it.char_count() <= 160, "Enter an address of up to 160 characters."

pub type Directions = Text where it.char_count() <= 500, "Keep this to 500 characters."

// What a manager says about a building. `directions` is for the crew, such as which gate to use.
pub data Premises { name: BuildingName, address: Address, directions: Directions = "" }

// `checked_at` is when it was added, or when its manager last said that its list was right.
pub data Building { manager_id: Text, premises: Premises, checked_at: Moment }

const check_interval = 24h * 90

pub fn Building.is_check_due(self, now: Moment) -> Bool { now - @checked_at >= check_interval }
