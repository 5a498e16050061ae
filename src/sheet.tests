fn agent(name: Str, skills: [Text]) -> Agent { Agent { name, skills: Frozen.of(Set.of(skills)) } }
fn about(subject: Str) -> Callback { Callback { claimant: "ann", subject } }

test "callbacks are passed along a chain of agents to free the one with a rare skill" {
  var sheet = Sheet([agent("al", ["a", "b"]), agent("bea", ["b", "c"]), agent("cy", ["c"])])
  expect sheet.add(about("b")) and sheet.add(about("c"))
  expect sheet.calls.map(call => call?.subject else "") == ["b", "c", ""]
  expect sheet.add(about("a"))
  expect sheet.calls.map(call => call?.subject else "") == ["a", "b", "c"]
  expect not sheet.add(about("c"))
}

test "a callback stays with its agent, unless they've gone or lost the skill" {
  var sheet = Sheet([agent("al", ["a"]), agent("bea", ["a"]), agent("cy", [])])
  expect sheet.add(Callback { ..about("a"), agent: "bea" }) and sheet.calls[0] is none
  expect sheet.add(Callback { ..about("a"), agent: each("bea", "cy", "gone") })
  expect sheet.calls[0] is not none and sheet.calls[2] is none
}

type Topic = a | b | c

// A set of topics, with a bit for each.
type Topics = u8 where it < 8

fn names_in(topics: Int) -> List<Text> {
  Topic.all.filter(topic => (topics >> Int(topic)) % 2 == 1).map(topic => "{topic.name}")
}

fn team(skills: [Topics]) -> List<Agent> {
  List.filled_by(skills.size, at => agent("{at}", names_in(skills[at])))
}

// Hall's theorem: the callbacks can all be made if no set of subjects has more of them than agents.
fn can_all_be_made(agents: [Agent], callbacks: [Callback]) -> Bool {
  for topics in 0..8 {
    names = names_in(topics)
    wanted = callbacks.count(callback => names.has(callback.subject))
    if wanted > agents.count(one => names.any(name => one.skills.has(name))) { return false }
  }

  true
}

test "a callback is refused only if there's no way to make it with the others" (
  skills: List<Topics>,
  topics: List<Topic>,
) {
  agents = team(skills)
  var sheet = Sheet(agents), added = List<Callback>()
  for at, topic in topics {
    callback = Callback { claimant: "{at}", subject: topic.name }
    is_possible = can_all_be_made(agents, added + [callback])
    expect sheet.add(callback) == is_possible
    if is_possible { added.push(callback) }

    expect sheet.calls.count(call => call is not none) == added.size
    for made in added {
      expect agents[sheet.calls.find(made) else panic("it's lost")].skills.has(made.subject)
    }
  }
}
