import tasks
import test_tabs { css }
import server/scenarios { TestClient, kill, start, wait }
import ./helpers/accounts { invited, invited_with_id, signed_in }
import ./helpers/requests { add_building, listed }
import ./helpers/samples { details_of }
import ./main { play }
import ./people
import ./roles

with scenarios

fn names(manager: TestClient, building_id: Str) -> List<Text> {
  manager.send(Server.keyholders.list(building_id)).map(it => it.listed.details.name)
}

test "the calling order is the order of adding, until the manager moves someone" {
  play(() => {
    ann = invited("ann")
    mill = add_building(ann, "Old Mill")
    ids = ["Zoe", "Al", "Max"].map(name => ann.send(Server.keyholders.add(mill, details_of(name))))
    expect names(ann, mill) == ["Zoe", "Al", "Max"]
    ann.send(Server.keyholders.move(mill, ids[2], ids[0]))
    ann.send(Server.keyholders.move(mill, ids[0], none))
    expect names(ann, mill) == ["Max", "Al", "Zoe"]

    ann.send(Server.keyholders.remove(mill, Seen.of(listed(ann, mill, "Max"))))
    _ = ann.send(Server.keyholders.add(mill, details_of("Bea")))
    expect ann.send(Server.keyholders.move(mill, ids[0], ids[2])) fails e
      and e.message == "The list has changed. Try again."
    expect ann.send(Server.keyholders.move(mill, ids[2], none)) fails e and e.kind is :not_found
    expect names(ann, mill) == ["Al", "Zoe", "Bea"]
  })
}

test "nobody but the manager reads or changes a list" {
  play(() => {
    (role, kind) = each(
      (roles.Role.manager, calls.CallErrorKind.not_found),
      (:dispatcher, :forbidden),
      (:supervisor, :forbidden),
    )
    (ann, bo) = (invited("ann"), invited("bo", role))
    mill = add_building(ann, "Old Mill")
    id = ann.send(Server.keyholders.add(mill, details_of("Zoe")))
    change = Edit.of(details_of("Zoe"), details_of("Bo"))
    expect bo.send(Server.keyholders.list(mill)) fails e and e.kind == kind
    expect bo.send(Server.keyholders.add(mill, details_of("Bo"))) fails e and e.kind == kind
    expect bo.send(Server.keyholders.update(mill, id, change)) fails e and e.kind == kind
    expect bo.send(Server.keyholders.move(mill, id, none)) fails e and e.kind == kind
    expect bo.send(Server.keyholders.remove(mill, Seen.of(listed(ann, mill, "Zoe")))) fails e
      and e.kind == kind
  })
}

test "a manager who becomes a dispatcher can no longer change their list" {
  play(() => {
    (ann, ann_id) = invited_with_id("ann")
    mill = add_building(ann, "Old Mill")
    signed_in("admin").send(Server.people.set_role(ann_id, :dispatcher))
    expect ann.send(Server.keyholders.add(mill, details_of("Zoe"))) fails e and e.kind is :forbidden
  })
}

test "a keyholder can't be edited or removed from a screen that's behind" {
  play(() => {
    ann = invited("ann")
    mill = add_building(ann, "Old Mill")
    id = ann.send(Server.keyholders.add(mill, details_of("Zoe")))
    seen = listed(ann, mill, "Zoe")
    change = Edit.of(seen.details, details_of("Zoe", "555-0199"))
    _ = ann.send(Server.keyholders.update(mill, id, change))
    expect ann.send(Server.keyholders.update(mill, id, change)) fails e
      and e.code == "changed_elsewhere"
    expect ann.send(Server.keyholders.remove(mill, Seen.of(seen))) fails e
      and e.code == "changed_elsewhere"
  })
}

test "a keyholder is added once, even if that's sent again after the server is killed" {
  play(() => {
    ann = invited("ann")
    mill = add_building(ann, "Old Mill")
    same_call = ann.with_header("idempotency-key", "k1")
    _ = same_call.send(Server.keyholders.add(mill, details_of("Zoe")))
    kill()
    start([])
    _ = same_call.send(Server.keyholders.add(mill, details_of("Zoe")))
    expect names(ann, mill) == ["Zoe"]
  })
}

test "a list stops at 30, even if more are added at once" {
  play(() => {
    ann = invited("ann")
    mill = add_building(ann, "Old Mill")
    replies =
      tasks.map_index(33, i => ann.post_call(Server.keyholders.add(mill, details_of("K{i}"))))
    expect replies.count(reply => reply.contains("up to 30 keyholders")) == 3
    expect names(ann, mill).size == 30
  })
}

// ## Through the page

test "a manager adds a keyholder, is told of each mistake, and edits their hours" with test_tabs {
  play(() => {
    ann = invited("ann")
    tab = ann.open_tab("/buildings/{add_building(ann, "Old Mill")}")
    tab.click("Add a keyholder")
    tab.type("Name", "Zoe")
    tab.type("Phone", "555")
    tab.click("Save")
    expect tab.has_text(css("dialog"), "Enter a number of 7 to 15 digits.")
    tab.type("Phone", "555-0142")
    tab.click("Nights")
    tab.click("Weekends")
    for day in ["Sat", "Sun"] { tab.click("{day}, line 2") }
    tab.click("Save")
    expect tab.has_text(css("dialog"), "Choose at least one day.")
    tab.click("Sun, line 2")
    tab.click("Save")
    expect tab.texts(css(".shift")) == ["Every day, 18:00–08:00 next day", "Sun, all day"]

    tab.click("Edit Zoe")
    tab.click("Wed, line 1")
    tab.type("From, line 1", "22:30")
    wait(70s)  // The page refreshes under the form meanwhile.
    tab.click("Remove line 2")
    tab.click("Save")
    expect tab.texts(css(".shift")) == ["Mon, Tue, Thu–Sun, 22:30–08:00 next day"]
    expect tab.texts(css(".who .phone")) == ["555-0142"]
  })
}

test "someone with no weekly hours is a reserve, and isn't cover" with test_tabs {
  play(() => {
    ann = invited("ann")
    tab = ann.open_tab("/buildings/{add_building(ann, "Old Mill")}")
    tab.click("Add a keyholder")
    tab.type("Name", "Rae")
    tab.type("Phone", "555-0142")
    expect tab.has_text(css("dialog"), "With none, they're a reserve")
    tab.click("Save")
    expect tab.texts(css(".shift")) == ["Reserve"] and tab.is_visible("Nobody")

    tab.click("Edit Rae")
    tab.click("Any time")
    expect not tab.has_text(css("dialog"), "reserve")
    tab.click("Save")
    expect tab.texts(css(".shift")) == ["Every day, all day"]
    tab.click("Edit Rae")
    tab.click("Remove line 1")
    tab.click("Save")
    expect tab.texts(css(".shift")) == ["Reserve"]
    expect tab.texts(css(".keyholder .status")) == ["Off duty"]
  })
}

test "a manager reorders the list, and removes someone though the reply is lost" with test_tabs {
  play(() => {
    ann = invited("ann")
    mill = add_building(ann, "Old Mill")
    for name in ["Zoe", "Al", "Max"] { _ = ann.send(Server.keyholders.add(mill, details_of(name))) }
    tab = ann.open_tab("/buildings/{mill}")
    tab.press_in("Move Max", "space")
    for key in ["up", "up", "space"] { tab.press(key) }
    expect tab.texts(css(".who strong")) == ["Max", "Zoe", "Al"]

    tab.click("Remove Zoe")
    tab.set_network(:lost_reply(1))
    tab.click("Remove")
    wait(45s)
    expect tab.texts(css(".who strong")) == ["Max", "Al"] and names(ann, mill) == ["Max", "Al"]
  })
}
