// Who may do what. Everyone who signs up is a claimant, and each higher role includes the lower.
import error
import server/http { Staff }
import server/saved_state { Tx }

pub const claimant_role = 0
pub const supervisor_role = 1
pub const admin_role = 2

pub fn is_by_supervisor(tx: Tx) -> Bool { tx.role >= supervisor_role }

pub fn require_admin(caller: Staff<Text>) {
  if caller.role < admin_role { fail error.forbidden(code: "admin_only") }
}
