// The call sheet of one half hour, which says who makes each callback. An agent makes at most one.
import ./office { Skills }

pub data Agent { name: Text, skills: Skills }

// `agent` is who has had the callback so far, and keeps it where that's possible.
pub data Callback { claimant: Text, subject: Text, agent: Text? = none }

pub type Sheet {
  pub readonly agents: List<Agent>,
  pub readonly calls: List<Callback?>,  // one for each agent
  positions: Map<Text, Size>,           // of the agents, by name

  // Subjects for which no agent can be freed. That stays true, since callbacks are only added.
  full: Set<Text> = Set(),
}

// Where there's a choice, agents who are earlier in the list are given a callback first.
pub fn Sheet.new(take agents: List<Agent>) -> Sheet {
  var positions = Map<Text, Size>()
  for at, agent in agents { positions[agent.name] = at }

  Sheet { calls: List.filled<Callback?>(agents.size, none), agents, positions }
}

// Gives the callback to an agent who knows its subject, and passes others between agents if that's
// what it takes. Returns false if there's no way to make them all.
pub fn Sheet.add(edit self, take callback: Callback) -> Bool {
  at = @own_agent_if_free(callback) else @make_room(callback.subject) else return false
  @calls[at] = callback
  true
}

fn Sheet.own_agent_if_free(self, callback: Callback) -> Size? {
  at = try @positions.get(try callback.agent)
  if @calls[at] is none and @agents[at].skills.has(callback.subject) { at } else { none }
}

fn Sheet.make_room(edit self, subject: Str) -> Size? {
  if @full.has(subject) { return none }

  var tried = copy @full
  freed = free_an_agent(@agents, edit @calls, subject, edit tried)
  if freed is none { @full = tried }
  freed
}

// Returns an agent who knows `subject` and has no callback, perhaps after handing theirs on. This
// is the augmenting path of bipartite matching. Callbacks on one subject can all go to the same
// agents, so each subject is only tried once.
fn free_an_agent(
  agents: [Agent],
  edit calls: List<Callback?>,
  subject: Str,
  edit tried: Set<Text>,
) -> Size? {
  tried.add(subject)
  for at, agent in agents {
    if calls[at] is none and agent.skills.has(subject) { return at }
  }

  for at, agent in agents {
    if not agent.skills.has(subject) { continue }
    held = calls[at]?.subject else panic("an agent who was free would have been returned")
    if tried.has(held) { continue }
    colleague = free_an_agent(agents, edit calls, held, edit tried) else continue
    calls.swap(at, colleague)
    return at
  }

  none
}
