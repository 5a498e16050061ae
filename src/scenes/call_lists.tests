// The lists of who is to call whom, and the links that let an agent read their own.
import json
import tasks
import server/scenarios { TestClient, becomes_true, day, move_clock, wait }
import ../main { with_server }
import ../sample
import ./days { last_monday, monday, tuesday }
import ./offices { Monday, leave_ann_waiting, open_monday, open_office }
import ./replies { links, own_callbacks, refusal, rows }
import ./requests {
  book, close_account, link, log_in, post_outcome, report_sick, reschedule, sign_up, upload_counts,
}

// ## Links

test "a supervisor links each agent to one account, and each account to one agent" with scenarios {
  with_server(() => {
    (boss, alan, _) = (open_office(), sign_up("alan"), sign_up("ann"))
    expect link(alan, "al", "alan").status() == 403
    expect link(boss, "nobody", "alan").status() == 404
      and link(boss, "al", "nobody").status() == 404
    for _ in 0..2 { expect link(boss, "al", "alan").status() == 204 }

    expect refusal(link(boss, "bea", "alan")) == "409 already_linked"
    expect links(boss) == ["al alan"]

    expect link(boss, "al", "ann").status() == 204 and link(boss, "bea", "alan").status() == 204
    expect links(boss) == ["al ann", "bea alan"]
    expect boss.delete("/agent-accounts/nobody").status() == 404
    for _ in 0..2 { expect boss.delete("/agent-accounts/al").status() == 204 }

    expect links(boss) == ["bea alan"]
    close_account("alan", alan)
    expect links(boss) == []

    // Anyone could have typed this address, and nothing here confirms it.
    _ = sign_up("al@example.org")
    expect link(boss, "al", "al@example.org").status() == 404
  })
}

test "of two links to one account at the same time, one is refused" with scenarios {
  with_server(() => {
    (boss, _) = (open_office(), sign_up("alan"))
    replies =
      simulate(only: [], () => tasks.map_index(2, i => link(boss, ["al", "bea"][i], "alan")))
    refused = replies.filter(reply => reply.status() != 204)
    expect refused.map(refusal) == ["409 already_linked"] and links(boss).size == 1
  })
}

test "an agent's list has their own rows of the supervisors' list" with scenarios {
  with_server(() => {
    Monday { boss, alan, ann, .. } = open_monday()
    own = alan.get("/my-callbacks?{monday.whole()}&agent=bea")
    expect rows(own, "callbacks", "name phone") == ["ann 555 0100", "cat 555 0100"]
    expect own.body == boss.get("/callbacks?{monday.whole()}&agent=al").body
    for (from, to, name) in [("10:00", "10:30", "ann"), ("10:30", "11:00", "cat")] {
      expect rows(alan.get("/my-callbacks?{monday.between(from, to)}"), "callbacks", "name")
        == [name]
    }

    expect refusal(alan.get("/my-callbacks?{monday.between("11:00", "10:00")}")) == "400 bad_period"
    expect alan.get("/callbacks?{monday.whole()}").status() == 403
    for other in [ann, boss] {
      expect other.get("/my-callbacks?{monday.whole()}").status() == 403
      expect other.get("/my-callbacks").status() == 403
    }
  })
}

test "the supervisors' list for an unknown agent is empty" with scenarios {
  with_server(() => {
    listed = open_monday().boss.get("/callbacks?{monday.whole()}&agent=nobody")
    expect listed.status() == 200 and listed.body == `{"callbacks":[],"next":null}`
  })
}

test "an account loses the list with its link, and whoever takes its name doesn't get it"
    with scenarios {
  way = each("unlinked", "replaced", "closed")
  with_server(() => {
    office = open_monday()
    boss = office.boss
    var alan = office.alan
    expect own_callbacks(alan) == ["10:00 ann", "10:30 cat"]
    match way {
      "unlinked" => expect boss.delete("/agent-accounts/al").status() == 204
      "replaced" => expect link(boss, "al", "bob").status() == 204
      else => {
        close_account("alan", alan)
        alan = sign_up("alan")
      }
    }

    expect alan.get("/my-callbacks?{monday.whole()}").status() == 403
  })
}

// ## Names

test "each list and report names its claimants" with scenarios {
  with_server(() => {
    Monday { boss, .. } = open_monday()
    callbacks = boss.get("/callbacks?{monday.between("10:00", "11:00")}")
    expect rows(callbacks, "callbacks", "start name subject").sorted()
      == ["10:00 ann payment", "10:00 bob address", "10:30 cat payment"]

    expect upload_counts(boss, last_monday, [("10:00", 1)]).status() == 200
    expect rows(boss.post("/rebalance?{monday.between("10:00", "11:00")}", ""), "moves", "name")
      == ["bob"]
    expect rows(report_sick(boss, "al", monday.between("10:00", "17:00")), "moves", "name")
      == ["ann", "cat"]
    expect rows(boss.get("/waiting"), "waiting", "name") == ["ann", "cat"]
  })
}

test "a closed account's row has no name while it lingers" with scenarios {
  with_server(() => {
    Monday { boss, cat, .. } = open_monday()
    close_account("cat", cat)
    late = "/callbacks?{monday.between("10:30", "11:00")}"
    expect rows(boss.get(late), "callbacks", "subject name") == ["payment null"]
    expect becomes_true(1m, () => boss.get(late).int_at("callbacks.size") == 0)
  })
}

// ## Moves

fn moves_listed(client: TestClient, path: Str) -> List<Text> {
  rows(client.get("{path}?{monday.whole()}"), "callbacks", "start name moved_from").sorted()
}

test "the call lists show who got a time from a cancellation, until they pick their own"
    with scenarios {
  with_server(() => {
    Monday { boss, alan, ann, cat, .. } = open_monday()
    leave_ann_waiting(boss)
    expect cat.delete("/appointments/payment").status() == 204
    expect moves_listed(boss, "/callbacks") == ["10:00 bob null", "10:30 ann 10:00"]
    expect alan.get("/my-callbacks?{monday.whole()}").json_at("callbacks")
      == "[{boss.get("/callbacks?{monday.whole()}").json_at("callbacks.1")}]"

    expect boss.delete("/absences/al?{monday.whole()}").status() == 200
    expect reschedule(ann, "payment", monday.at("15:00")).status() == 200
    expect moves_listed(boss, "/callbacks") == ["10:00 bob null", "15:00 ann null"]
  })
}

test "both call lists show the time that a retry is from" with scenarios {
  with_server(() => {
    office = open_monday()
    wait(1h)
    expect office.record("ann", "10:00", "no_answer").status() == 204
    als: List<Text> = ["10:30 cat null", "11:30 ann 10:00"]
    expect moves_listed(office.alan, "/my-callbacks") == als
    expect moves_listed(office.boss, "/callbacks")[1..] == als
  })
}

// ## Pages

// Checks that a list has a row for each of `starts`, which are more than one page holds.
fn expect_two_pages(client: TestClient, path: Str, list: Str, starts: [Text]) {
  march = "{path}?from=2027-03-01&to=2027-04-01"
  first = client.get(march)
  second = client.get("{march}&cursor={first.text_at("next")}")
  expect first.int_at("{list}.size") == 1_000 and second.json_at("next") == "null"
  expect first.text_at("{list}.999.start") == starts[999]
  expect rows(second, list, "start") == starts[1_000..]
}

test "an agent's callbacks and the outcomes come in pages" with scenarios {
  set_time_limit(120s)
  with_server(() => {
    (boss, subjects) = (log_in("boss"), List.filled_by(167, nth => "s{nth}"))
    for subject in subjects {
      expect boss.put("/subjects/{subject}", `{"title":"A subject","urgency":1}`).status() == 204
    }

    // Al has a callback in every half hour, round the clock, from Tuesday on.
    al = json.object().put("agent", "al").put("skills", subjects).finish()
    expect boss.post("/agents", "\{\"agents\":[{al}]}").status() == 200
    month = `{"shifts":[{"agent":"al","from":"2027-03-02","to":"2027-04-01"}]}`
    expect boss.put("/shifts?from=2027-03-02&to=2027-04-01", month).status() == 200
    counts = List.filled_by(336, nth => {
      count = json.object().put("start", "{sample.at("00:00").plus(nth - 672)}").put("calls", 0)
      count.put("handle_seconds", 0).finish()
    })

    expect boss.post("/call-counts", "\{\"counts\":[{counts.join(",")}]}").status() == 200
    claimants = List.filled_by(6, nth => sign_up("claimant{nth}"))
    starts = List.filled_by(1_002, nth => "{sample.at("00:00").plus(nth)}")
    for nth, start in starts {
      expect book(claimants[nth % 6], subjects[nth / 6], start).status() == 201
    }

    alan = sign_up("alan")
    expect link(boss, "al", "alan").status() == 204
    expect_two_pages(alan, "/my-callbacks", "callbacks", starts)

    listed = alan.get("/my-callbacks?{tuesday.between("00:00", "03:00")}")
    ids = rows(listed, "callbacks", "claimant")
    wait(15h)
    for nth, start in starts {
      if nth % 48 == 0 { move_clock(day) }
      expect post_outcome(alan, ids[nth % 6], subjects[nth / 6], start, "reached").status() == 204
    }

    expect_two_pages(boss, "/outcomes", "outcomes", starts)
  })
}
