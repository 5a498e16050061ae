// The call sheet of one half hour, which says who makes each callback. An agent makes at most one.
import ./appointment { Issue }
import ./office { Skills }

pub data Agent { name: Text, skills: Skills }

// `agent` is who has had the callback so far, and keeps it where that's possible.
pub data Callback { claimant: Text, subject: Text, agent: Text? = none }

pub fn Callback.issue(self) -> Issue { (@claimant, @subject) }

pub type Sheet {
  pub readonly agents: List<Agent>,
  pub readonly calls: List<Callback?>,  // one for each agent
  positions: Map<Text, Size>,           // of the agents, by name

  // Subjects for which no agent can be freed. That stays true, since callbacks are only added.
  pub readonly full: Set<Text> = Set(),
}
  claim @calls.size == @agents.size
  claim are_skilled(@agents, @calls)
  claim every subject in @full { are_all_taken(@agents, @calls, subject, @full) }

pub spec fn are_skilled(agents: [Agent], calls: [Callback?]) -> Bool {
  calls.size == agents.size and every at in 0..agents.size {
    if calls[at] is some(call) { agents[at].skills.has(call.subject) }
  }
}

// Every agent who knows `subject` has a callback about one of `subjects`.
pub spec fn are_all_taken(
  agents: [Agent],
  calls: [Callback?],
  subject: Text,
  subjects: Set<Text>,
) -> Bool {
  calls.size == agents.size and every at in 0..agents.size {
    if agents[at].skills.has(subject) { calls[at] is some(call) and subjects.has(call.subject) }
  }
}

// Callbacks about these subjects are with the same agents as before.
pub spec fn are_unmoved(before: [Callback?], after: [Callback?], subjects: Set<Text>) -> Bool {
  before.size == after.size and every at in 0..before.size {
    if before[at] is some(call) and subjects.has(call.subject) { after[at] == before[at] }
  }
}

// Where there's a choice, agents who are earlier in the list are given a callback first.
pub fn Sheet.new(take agents: List<Agent>) -> Sheet {
  claim identical(result.agents, old agents) and result.calls.all(call => call is none)
  claim result.full.is_empty()

  var positions = Map<Text, Size>()
  for at, agent in agents { positions[agent.name] = at }

  Sheet { calls: List.filled<Callback?>(agents.size, none), agents, positions }
}

// Gives the callback to an agent who knows its subject, and passes others between agents if that's
// what it takes. Returns false if there's no way to make them all.
pub fn Sheet.add(edit self, callback: Callback) -> Bool {
  claim identical(@agents, old @agents) and @full.has_all(old @full)
  claim are_unmoved(old @calls, @calls, old @full)
  claim if not result { @calls == old @calls and @full.has(callback.subject) }
  claim @calls.count(call => call is not none)
    == (old @calls).count(call => call is not none) + if result { 1 } else { 0 }
  claim every other: Callback {
    @calls.has(some(other)) == ((old @calls).has(some(other)) or (result and other == callback))
  }

  at = @own_agent_if_free(callback) else @make_room(callback.subject) else return false
  @calls[at] = callback
  true
}

fn Sheet.own_agent_if_free(self, callback: Callback) -> Size? {
  at = try @positions.get(try callback.agent)
  if @calls[at] is none and @agents[at].skills.has(callback.subject) { at } else { none }
}

fn Sheet.make_room(edit self, subject: Str) -> Size? {
  if @full.has(subject) { return none }

  var tried = copy @full
  freed = free_an_agent(@agents, edit @calls, subject, edit tried)
  if freed is none { @full = tried }
  freed
}

// Returns an agent who knows `subject` and has no callback, perhaps after handing theirs on. This
// is the augmenting path of bipartite matching. Callbacks on one subject can all go to the same
// agents, so each subject is only tried once.
fn free_an_agent(
  agents: [Agent],
  edit calls: List<Callback?>,
  subject: Str,
  edit tried: Set<Text>,
) -> Size? {
  proved require are_skilled(agents, calls) and not tried.has(subject)
  claim are_skilled(agents, calls) and is_permutation(calls, old calls)
  claim tried.has_all(old tried) and tried.has(subject)
  claim are_unmoved(old calls, calls, old tried)
  claim every at in 0..agents.size {
    if (old calls)[at] is some(call) and call.subject == subject { calls[at] == (old calls)[at] }
  }

  claim if result is some(at) {
    at < agents.size and calls[at] is none and agents[at].skills.has(subject)
  }

  claim if result is none {
    calls == old calls and every other in tried {
      (old tried).has(other) or are_all_taken(agents, calls, other, tried)
    }
  }

  tried.add(subject)
  for at, agent in agents {
    if calls[at] is none and agent.skills.has(subject) { return at }
  }

  for at, agent in agents {
    invariant calls == old calls and tried.has_all(old tried) and tried.has(subject)
    invariant every earlier in 0..at {
      if agents[earlier].skills.has(subject) {
        calls[earlier] is some(call) and tried.has(call.subject)
      }
    }

    invariant every other in tried {
      other == subject or (old tried).has(other) or are_all_taken(agents, calls, other, tried)
    }

    if not agent.skills.has(subject) { continue }
    held = calls[at]?.subject else panic("an agent who was free would have been returned")
    if tried.has(held) { continue }

    // allow(may-not-terminate): each level adds a subject of one of the sheet's callbacks to `tried`.
    colleague = free_an_agent(agents, edit calls, held, edit tried) else continue
    calls.swap(at, colleague)
    return at
  }

  none
}
