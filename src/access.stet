// Who may do what. Everyone who signs up is a claimant, and each higher role includes the lower.
import server/saved_state { Tx }

pub const supervisor_role = 1
pub const admin_role = 2

pub fn is_by_supervisor(tx: Tx) -> Bool { tx.role >= supervisor_role }
