// Who can see to a building. Its manager keeps it even if they're disabled or given another role.
import server/members { Member, Members }
import ./building { Building }
import ./roles { Role }

pub fn is_active(member: Member, role: Role) -> Bool {
  roles.with_rank(member.role) == role and not member.disabled and not member.invited
}

pub fn is_active_manager(accounts: Members, id: Str) -> Bool {
  claim result == (accounts.get(id) is some(it) and can_manage(it))

  accounts.get(id) is some(member) and is_active(member, :manager)
}

pub fn is_in_charge(member: Member, building: Building) -> Bool {
  claim result == (member.id == building.manager_id and can_manage(member))

  member.id == building.manager_id and is_active(member, :manager)
}

// Returns the building's manager if they're active, or else each active supervisor, who can hand it
// to another.
pub fn who_can_act(everyone: [Member], manager_id: Str) -> List<Member> {
  spec managers = everyone.filter(it => it.id == manager_id and can_manage(it))
  claim result == if managers.is_empty() { everyone.filter(can_hand_over) } else { managers }

  // Nobody is left untold while there's a supervisor, and nobody gets a link that they can't open.
  claim if everyone.any(can_hand_over) { result.size > 0 }
  claim every it in result {
    can_hand_over(it) or (it.id == manager_id and can_manage(it))
  }

  manager = everyone.filter(it => it.id == manager_id and is_active(it, :manager))
  if manager.is_empty() { supervisors(everyone) } else { manager }
}

// Returns those who are active.
pub fn supervisors(everyone: [Member]) -> List<Member> {
  claim result == everyone.filter(can_hand_over)

  everyone.filter(it => is_active(it, :supervisor))
}

spec fn can_sign_in(member: Member) -> Bool { not (member.disabled or member.invited) }

spec fn can_manage(member: Member) -> Bool {
  can_sign_in(member) and member.role < Role.dispatcher.rank()
}

spec fn can_hand_over(member: Member) -> Bool {
  can_sign_in(member) and member.role >= Role.supervisor.rank()
}
