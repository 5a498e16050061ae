// The links between agents and their accounts.
import error
import json { Json }
import server/http { Request, Response, Staff }
import server/verbs { Verbs }
import ./office { Name }
import ./state { database }
import ./views

pub fn add_routes(edit router: http.Router<Text>) {
  router.read("GET /agent-accounts", list_links)
  router.write("PUT /agent-accounts/:agent", link)
  router.write("DELETE /agent-accounts/:agent", unlink)
}

data LinkRow is Json { agent: Text, name: Text }
data LinkList is Json { accounts: List<LinkRow> }

// It leaves out a closed account, whose link is removed in the background.
fn list_links(_: Staff<Text>, request: Request) -> LinkList {
  links = database.read(request, state => state.agent_accounts.all().to_list())
  accounts = database.members()
  LinkList {
    accounts: links.filter_map(((agent, id)) => LinkRow {
      agent,
      name: try views.name_of(accounts, id),
    }),
  }
}

data LinkForm is Json { name: Text }

fn link(caller: Staff<Text>, request: Request, agent: Name, form: LinkForm) -> Response {
  database.write(request, caller, (state, tx) => {
    _ = error.found(state.office.skills.get(agent))
    account = error.found(tx.members.by_name(form.name)).id
    if state.agent_accounts.has_conflict(agent, account) {
      fail error.conflict("that account is another agent's", code: "already_linked")
    }

    state.agent_accounts.put(agent, account)
    http.empty(204)
  })
}

fn unlink(caller: Staff<Text>, request: Request, agent: Name) -> Response {
  database.write(request, caller, (state, _) => {
    _ = error.found(state.office.skills.get(agent))
    state.agent_accounts.remove(agent)
    http.empty(204)
  })
}
