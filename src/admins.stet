// Each admin has a higher role than every earlier one. server/members only lets staff act on an
// account with a lower role than theirs, so a new admin can shut out an old one, and never the
// reverse.
import server/members { Member, NewRole }
import server/rules
import ./access
import ./state { database }

// Adds the admin whom the environment names, unless that name was used before. Call this before
// serving.
pub fn add_from_env() {
  Ranking { promotions, next_role } = rank(database.members().list().items)
  if not promotions.is_empty() {
    database.change(rules.no_caller(), (_, tx) => {
      tx.allow_when_full()
      for NewRole { id, role } in promotions {
        members.set_role(edit tx, id, role, members.allowed_by_app(), database)
      }
    })
  }

  members.add_admin_from_env("ADMIN_NAME", "ADMIN_PASSWORD", database, role: next_role)
}

data Ranking { promotions: List<NewRole>, next_role: Int }

// Earlier releases gave every admin the same role, so those are promoted in the order that they
// joined. That order follows the machine's clock, which may be set back, so it only breaks ties.
fn rank(accounts: [Member]) -> Ranking {
  claim result.next_role >= access.admin_role
  claim every member in accounts { member.role < result.next_role }
  claim every promotion in result.promotions { promotion.role < result.next_role }

  admins = accounts.filter(member => member.role >= access.admin_role)
  var promotions = List<NewRole>(), next_role = access.admin_role
  for Member { id, role, .. } in admins.sorted_by(admin => admin.role) {
    if role < next_role { promotions.push(NewRole { id, role: next_role }) }
    next_role = max(next_role, role) + 1
  }

  Ranking { promotions, next_role }
}
