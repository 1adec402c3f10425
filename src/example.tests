// The example in README.md, step by step.
import test_tabs { css, open_tab }
import server/scenarios { checkpoint, wait }
import ./helpers/accounts { mailed_code, sign_in_by_form }
import ./helpers/reading { calls_listed, gaps_listed }
import ./main { play }

with scenarios

test "a newcomer gets to a call sheet, a flag, its gap and the correction" with test_tabs {
  play(() => {
    (sue, since) = (open_tab("/"), checkpoint())
    sign_in_by_form(sue, "admin", "a-password")
    sue.click("Settings")
    sue.type("Time zone", "new york")
    sue.click("America/New_York")
    sue.click("Save")

    sue.click("People")
    sue.click("Invite someone")
    sue.type("Their name", "Ann")
    sue.type("Their email", "ann@example.com")
    sue.click("Send invitation")

    ann = open_tab("/reset#{mailed_code("ann", since)}", browser: "private")
    ann.type("Password", "another-password")
    ann.click("Set password")
    ann.click("Sign in with it")
    sign_in_by_form(ann, "ann", "another-password")

    ann.click("Add a building")
    ann.type("Building name", "School")
    ann.type("Address", "100 N Main St")
    ann.click("Save")
    ann.click("Add a keyholder")
    ann.type("Name", "Bea")
    ann.type("Phone", "217-555-0120")
    ann.click("Any time")
    ann.click("Save")
    expect ann.texts(css(".stats dd"))[2] == "None"

    sue.click("Dispatch")
    sue.type("Find a building", "school")
    sue.press("enter")
    expect calls_listed(sue) == ["Bea"] and sue.texts(css(".dial")) == ["217-555-0120"]

    before_flag = checkpoint()
    sue.click(css("button", text: "Flag as wrong"))
    sue.click("Reached someone else")
    sue.click("Flag this number")
    wait(2s)
    expect sue.is_visible("Nobody is available at 04:00")
    expect before_flag.outgoing_calls("MAIL ann@example.com").size == 1
    expect gaps_listed(ann) == ["From Mon Mar 1, 04:00 332 h · Bea's number is flagged."]

    ann.click(css("button", text: "Correct the number"))
    ann.type("Phone", "217-555-0121")
    ann.click("Save")
    wait(2s)
    expect gaps_listed(ann).is_empty() and sue.texts(css(".dial")) == ["217-555-0121"]
  })
}
