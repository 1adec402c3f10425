// Someone else's time away, for which a keyholder is the stand-in.
import ./wall_clock { Minute }
import ./wording { names_text }

// `name` is the absent person's.
pub data Duty { key absence_id: Text, name: Text, start: Minute, end: Minute }

// Names each of the absent people once.
pub fn duties_text(duties: [Duty]) -> Text {
  var names = List<Text>()
  for duty in duties {
    if not names.has(duty.name) { names.push(duty.name) }
  }

  names_text(names)
}
