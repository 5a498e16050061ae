type Role = Int where 0 <= it <= 5

test "admins keep their order, and those who shared a role are ranked as they joined" (
  roles: [Role; 6],
) {
  var accounts = List.filled_by(6, nth => Member { id: "{nth}", name: "", role: roles[nth] })
  Ranking { promotions, next_role } = rank(accounts)
  for edit member in accounts {
    member.role = promotions.first_where(one => one.id == member.id)?.role else member.role
  }

  for nth, role in roles {
    if role < access.admin_role {
      expect accounts[nth].role == role
      continue
    }

    expect role <= accounts[nth].role < next_role
    for other in 0..6 {
      expect (accounts[other].role < accounts[nth].role) == ((roles[other], other) < (role, nth))
    }
  }

  expect rank(accounts) == Ranking { promotions: [], next_role }
}
