// Who can see to a building. Its manager keeps it even if they're disabled or given another role.
import server/members { Member, Members }
import ./building { Building }
import ./roles { Role }

pub fn is_active(member: Member, role: Role) -> Bool {
  roles.with_rank(member.role) == role and not member.disabled and not member.invited
}

pub fn is_active_manager(accounts: Members, id: Str) -> Bool {
  claim result == (accounts.get(id) is some(it) and can_manage(it))

  accounts.get(id) is some(member) and is_active(member, :manager)
}

pub fn is_in_charge(member: Member, building: Building) -> Bool {
  claim result == (member.id == building.manager_id and can_manage(member))

  member.id == building.manager_id and is_active(member, :manager)
}

pub type WhoCanAct = manager(Member) | supervisors(List<Member>)

// Returns the building's manager if they're active, or else each active supervisor, who can hand it
// to another.
pub fn who_can_act(everyone: [Member], manager_id: Str) -> WhoCanAct {
  spec managers = everyone.filter(it => it.id == manager_id and can_manage(it))
  claim match result {
    :manager(it) => managers.first() == it
    :supervisors(listed) => managers.is_empty() and listed == everyone.filter(can_hand_over)
  }

  // Nobody is left untold while there's a supervisor, and nobody gets a link that they can't open.
  claim match result {
    :manager(it) => it.id == manager_id and can_manage(it)
    :supervisors(listed) =>
      listed.all(can_hand_over) and (listed.size > 0 or not everyone.any(can_hand_over))
  }

  manager = everyone.first_where(it => it.id == manager_id and is_active(it, :manager))
    else return :supervisors(supervisors(everyone))
  :manager(manager)
}

// Returns those who are active.
pub fn supervisors(everyone: [Member]) -> List<Member> {
  claim result == everyone.filter(can_hand_over)

  everyone.filter(it => is_active(it, :supervisor))
}

spec fn can_sign_in(member: Member) -> Bool { not (member.disabled or member.invited) }

spec fn can_manage(member: Member) -> Bool {
  can_sign_in(member) and member.role < Role.dispatcher.rank()
}

spec fn can_hand_over(member: Member) -> Bool {
  can_sign_in(member) and member.role >= Role.supervisor.rank()
}
