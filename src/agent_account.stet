// The account that each agent signs in with.
import server/store

pub data AgentAccountIndexes { account: store.Index<Text> }

pub AgentAccountIndexes is store.Indexes<Text, Text> {
  fn add_keys(edit self, _agent: Text, account: Text) { @account.add_unique(account) }
}

// By agent. It has the account's id and not its name, which someone else may take later.
pub type AgentAccounts = store.Table<Text, Text, store.InMemory, AgentAccountIndexes>
