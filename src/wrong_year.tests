// Time away and extra hours whose start has a slip in its year.
import test_tabs { css }
import time { Date }
import server/scenarios { stored_rows }
import ../share/trips { Trip }
import ./absences
import ./dispatch
import ./keyholders { listed }
import ./main { play }
import ./town { open_town }

with scenarios

const too_early = "That starts more than 365 days ago. Check the year."

fn date(text: Str) -> Date { Date.parse(text) else panic("not a date") }

fn own_rows() -> List<Text> {
  stored_rows().filter(row => not row.table.starts_with("kit_")).map(row => row.value)
}

test "extra hours from the year 27 are refused, and nothing is saved" with test_tabs {
  play(() => {
    town = open_town()
    (tab, saved) = (town.ann.open_tab("/buildings/{town.mill}"), own_rows())
    tab.click("Add extra hours for Rae")
    tab.type("Starts on", "0027-01-13")
    tab.type("Starts at", "18:00")
    tab.type("Ends on", "2027-01-14")
    tab.type("Ends at", "06:00")
    tab.click("Save")
    expect tab.is_visible(too_early) and own_rows() == saved
    tab.type("Starts on", "2027-01-13")
    tab.click("Save")
    expect tab.texts(css(".extra")) == ["Extra hours Wed Jan 13, 18:00 to Thu Jan 14, 06:00"]
  })
}

test "time away can start 365 days before today, and no earlier" with test_tabs {
  play(() => {
    town = open_town()
    (tab, saved) = (town.ann.open_tab("/buildings/{town.mill}"), own_rows())
    tab.click("Add time away for Al")
    tab.type("First day away", "2026-01-10")
    tab.type("Last day away", "2027-01-15")
    tab.click("Save")
    expect tab.is_visible(too_early) and own_rows() == saved
    tab.type("First day away", "2026-01-11")
    tab.click("Save")
    expect town.dee.send(Server.dispatch.call_sheet(town.mill)).contacts.is_empty()
  })
}
