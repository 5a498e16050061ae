// The agents, their skills, and the accounts that they're linked to.
import error
import json { Json }
import server/http { Request, Response, Staff }
import server/verbs { Verbs }
import ./limits
import ./office { Name }
import ./office_change
import ./state { database }
import ./views

pub fn add_routes(edit router: http.Router<Text>) {
  router.read("GET /agents", list_agents)
  router.with(limits.office_changes, group => { group.write("POST /agents", save_agents) })
  router.read("GET /agent-accounts", list_links)
  router.write("PUT /agent-accounts/:agent", link)
  router.write("DELETE /agent-accounts/:agent", unlink)
}

data AgentForm is Json { agent: Name, skills: List<Text> }
data AgentList is Json { agents: List<AgentForm> }

fn list_agents(_: Staff<Text>, request: Request) -> AgentList {
  database.read(request, state => {
    rows = state.office.skills.all().to_list()
    AgentList { agents: rows.map(((agent, skills)) => AgentForm { agent, skills: skills.keys() }) }
  })
}

// Adds these agents, or replaces their skills. Those who aren't listed stay as they are.
fn save_agents(caller: Staff<Text>, request: Request, upload: AgentList) -> Response {
  names = Set.of(upload.agents.map(row => row.agent))
  error.check(names.size == upload.agents.size, "an agent is listed twice", code: "duplicate")
  office_change.write(caller, request, (office, _) => {
    for row in upload.agents {
      are_known = row.skills.all(skill => office.subjects.has(skill))
      error.check(are_known, "a skill isn't one of the subjects", code: "unknown_subject")
      office.skills.put(row.agent, Frozen.of(Set.of(row.skills)))
    }
  })
}

data LinkRow is Json { agent: Text, name: Text }
data LinkList is Json { accounts: List<LinkRow> }

// It leaves out a closed account, whose link is removed in the background.
fn list_links(_: Staff<Text>, request: Request) -> LinkList {
  links = database.read(request, state => state.agent_accounts.all().to_list())
  accounts = database.members()
  LinkList {
    accounts: links.filter_map(((agent, id)) => LinkRow {
      agent,
      name: try views.name_of(accounts, id),
    }),
  }
}

data LinkForm is Json { name: Text }

fn link(caller: Staff<Text>, request: Request, agent: Name, form: LinkForm) -> Response {
  database.write(request, caller, (state, tx) => {
    _ = error.found(state.office.skills.get(agent))
    account = error.found(tx.members.by_name(form.name)).id
    if state.agent_accounts.has_conflict(agent, account) {
      fail error.conflict("that account is another agent's", code: "already_linked")
    }

    state.agent_accounts.put(agent, account)
    http.empty(204)
  })
}

fn unlink(caller: Staff<Text>, request: Request, agent: Name) -> Response {
  database.write(request, caller, (state, _) => {
    _ = error.found(state.office.skills.get(agent))
    state.agent_accounts.remove(agent)
    http.empty(204)
  })
}
