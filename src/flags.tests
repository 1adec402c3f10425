import tasks
import server/scenarios { TestClient, kill, start }
import ./account { joined }
import ./dispatch
import ./keyholders { details_of, listed }
import ./main { play }
import ./outlook { Mill, add_mill }
import ./people { invited }

with scenarios

// Zoe is the only one available when a scene starts.
pub fn flag_zoe(mill: Mill) -> calls.ExportCall<()> {
  Server.flags.raise(
    mill.id,
    Seen.of(Dialed { keyholder_id: mill.zoe, phone: "555-0101" }),
    :not_in_service,
    "",
  )
}

fn numbers_to_call(dispatcher: TestClient, mill: Mill) -> List<Text> {
  dispatcher.send(Server.dispatch.call_sheet(mill.id)).contacts.map(it => it.phone)
}

fn edit_zoe(manager: TestClient, mill: Mill, name: Str, phone: Str) {
  was = copy manager.send(Server.keyholders.list(mill.id))[0].listed.details
  _ = manager.send(
    Server.keyholders.update(mill.id, mill.zoe, Edit.of(was, details_of(name, phone)))
  )
}

test "only another number lifts a flag, and the wrong one brings it back" {
  play(() => {
    (ann, (dee, _)) = (joined("ann"), invited("dee", :dispatcher))
    mill = add_mill(ann)
    dee.send(flag_zoe(mill))
    kill()
    start([])
    edit_zoe(ann, mill, "Zoe Quinn", "(555) 0101")
    expect numbers_to_call(dee, mill).is_empty()
    edit_zoe(ann, mill, "Zoe Quinn", "555-0199")
    expect numbers_to_call(dee, mill) == ["555-0199"]
    edit_zoe(ann, mill, "Zoe Quinn", "5550101")
    expect numbers_to_call(dee, mill).is_empty()
  })
}

test "a flag follows someone who is added again, and spares whoever really has the number" {
  play(() => {
    (ann, (dee, _)) = (joined("ann"), invited("dee", :dispatcher))
    mill = add_mill(ann)
    dee.send(flag_zoe(mill))
    ann.send(Server.keyholders.remove(mill.id, Seen.of(listed(ann, mill.id, "Zoe"))))
    for name in ["zoe ", "Bea"] {
      _ = ann.send(Server.keyholders.add(mill.id, details_of(name, "555-0101")))
    }

    expect dee.send(Server.dispatch.call_sheet(mill.id)).contacts.map(it => it.name) == ["Bea"]
  })
}

test "a flag that arrives after a correction doesn't land on the new number" {
  play(() => {
    (ann, (dee, _)) = (joined("ann"), invited("dee", :dispatcher))
    mill = add_mill(ann)
    edit_zoe(ann, mill, "Zoe", "555-0199")
    expect dee.send(flag_zoe(mill)) fails e and e.message.contains("has just changed that number")
    expect numbers_to_call(dee, mill) == ["555-0199"]
  })
}

test "however two flags and a correction race, the corrected number is the one to call" {
  play(() => {
    (ann, (dee, _), (eve, _)) =
      (joined("ann"), invited("dee", :dispatcher), invited("eve", :dispatcher))
    mill = add_mill(ann)
    correction = Server.flags.correct(mill.id, mill.zoe, Edit.of("555-0101", "555-0199"))
    simulate(only: [], () => {
      _ = tasks.map_index(3, i => match i {
        0 => dee.post_call(flag_zoe(mill))
        1 => eve.post_call(flag_zoe(mill))
        else => ann.post_call(correction)
      })
    })

    expect numbers_to_call(dee, mill) == ["555-0199"]
  })
}

test "a number that's flagged twice has one flag, and a late taking back spares a newer one" {
  play(() => {
    (ann, (dee, _), (eve, _)) =
      (joined("ann"), invited("dee", :dispatcher), invited("eve", :supervisor))
    mill = add_mill(ann)
    for dispatcher in [copy dee, copy eve] { dispatcher.send(flag_zoe(mill)) }
    taking_back =
      Server.flags.take_back(mill.id, ann.send(Server.flags.for_manager(mill.id))[0].flag_id)
    eve.send(taking_back)
    expect numbers_to_call(dee, mill) == ["555-0101"]
    eve.send(flag_zoe(mill))
    expect dee.send(taking_back) fails e and e.message == "That flag has already been taken back."
    expect numbers_to_call(dee, mill).is_empty()
  })
}

test "a manager can't flag or take back, and a dispatcher can't correct" {
  play(() => {
    (ann, (dee, _)) = (joined("ann"), invited("dee", each(:dispatcher, :supervisor)))
    mill = add_mill(ann)
    expect ann.send(flag_zoe(mill)) fails e and e.kind is :forbidden
    dee.send(flag_zoe(mill))
    flag_id = copy ann.send(Server.flags.for_manager(mill.id))[0].flag_id
    expect ann.send(Server.flags.take_back(mill.id, flag_id)) fails e and e.kind is :forbidden
    correction = Server.flags.correct(mill.id, mill.zoe, Edit.of("555-0101", "555-0199"))
    expect dee.send(correction) fails e and e.message == "Only a building's manager can do that."
  })
}
