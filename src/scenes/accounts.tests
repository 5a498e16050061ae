// Accounts: appointing supervisors, shutting out an admin, and closing an account.
import tasks
import server/scenarios { Reply, TestClient, becomes_true, day, move_clock, wait }
import ../main { with_server }
import ./days { monday }
import ./offices { Monday, leave_ann_waiting, open_monday }
import ./replies { all_callbacks, appointments_of, refusal, rows, supervisors }
import ./requests { book, close_account, id_of, log_in, restart_with_admin, sign_up }

// ## Supervisors and admins

test "only an admin appoints and dismisses supervisors" with scenarios {
  with_server(() => {
    (boss, sue, _) = (log_in("boss"), sign_up("sue"), sign_up("ann"))
    forms = `{"title":"Forms","urgency":1}`
    expect sue.put("/supervisors/sue", "").status() == 403
    expect boss.put("/supervisors/nobody", "").status() == 404
    expect boss.put("/supervisors/sue", "").status() == 204
    expect sue.put("/subjects/forms", forms).status() == 204
    expect sue.put("/supervisors/ann", "").status() == 403
    expect boss.delete("/supervisors/boss").status() == 403
    expect boss.delete("/supervisors/sue").status() == 204
    expect sue.put("/subjects/forms", forms).status() == 403
  })
}

test "supervisors are listed capitals first, and a dismissed one keeps their agent's list"
    with scenarios {
  with_server(() => {
    Monday { boss, alan, .. } = open_monday()
    _ = sign_up("Zoe")
    for name in ["alan", "Zoe"] { expect boss.put("/supervisors/{name}", "").status() == 204 }

    expect supervisors(boss) == ["Zoe false", "alan false", "boss true"]
    expect boss.delete("/supervisors/alan").status() == 204
    expect alan.get("/callbacks?{monday.whole()}").status() == 403
    own = alan.get("/my-callbacks?{monday.whole()}")
    expect rows(own, "callbacks", "name phone") == ["ann 555 0100", "cat 555 0100"]
  })
}

test "a new admin shuts out one whose password has leaked" with scenarios {
  with_server(() => {
    Monday { boss, ann, bob, .. } = open_monday()
    expect boss.put("/supervisors/bob", "").status() == 204
    restart_with_admin("chief")
    chief = log_in("chief")
    expect refusal(boss.delete("/supervisors/chief")) == "403 outranked"
    expect chief.get("/supervisors").json_at("supervisors")
      == `[{"name":"bob","admin":false},{"name":"boss","admin":true},{"name":"chief","admin":true}]`
    expect refusal(bob.get("/supervisors")) == "403 admin_only"
    expect ann.get("/supervisors").status() == 403

    expect chief.delete("/supervisors/boss").status() == 204
    for _ in 0..2 {
      for thief in [boss, log_in("boss")] {
        expect thief.get("/callbacks?{monday.whole()}").status() == 403
        expect appointments_of(thief) == []
      }

      restart_with_admin("boss")
    }
  })
}

test "restarting with an earlier admin's name doesn't put them back on top" with scenarios {
  with_server(() => {
    _ = open_monday()
    for name in ["chief", "head", "chief"] { restart_with_admin(name) }

    expect refusal(log_in("chief").delete("/supervisors/head")) == "403 outranked"
    head = log_in("head")
    for name in ["chief", "boss"] { expect head.delete("/supervisors/{name}").status() == 204 }

    expect supervisors(head) == ["head true"]
  })
}

// ## Closing an account

test "an old session needs the password to delete the account" with scenarios {
  with_server(() => {
    ann = sign_up("ann")
    wait(day)
    expect ann.delete("/me").status() == 403
    expect ann.call("DELETE", "/me", `{"password":"ann password"}`).status() == 204
  })
}

test "an admin closes an account, and someone who waits gets its time" with scenarios {
  with_server(() => {
    Monday { boss, ann, bob, cat, ids, .. } = open_monday()
    leave_ann_waiting(boss)
    cats = "/accounts/{ids["cat"]}"
    expect boss.put("/supervisors/bob", "").status() == 204
    expect refusal(bob.delete(cats)) == "403 admin_only"
    expect ann.delete(cats).status() == 403 and cat.delete(cats).status() == 403
    expect boss.delete(cats).status() == 204
    expect cat.get("/appointments").status() == 401
    expect becomes_true(
      1m,
      () => appointments_of(ann) == ["payment booked at 10:30, was 10:00, 1 move"],
    )
    for path in [cats, "/accounts/ann", "/accounts/{"x".repeat(2_000)}"] {
      expect boss.delete(path).status() == 404
      expect refusal(bob.delete(path)) == "403 admin_only"
    }

    expect refusal(boss.delete("/accounts/{id_of("boss")}")) == "403 outranked"
    restart_with_admin("chief")
    expect refusal(boss.delete("/accounts/{id_of("chief")}")) == "403 outranked"
  })
}

test "a booking that races with the closing of its account leaves no time taken" with scenarios {
  with_server(() => {
    Monday { boss, cat, ids, .. } = open_monday()
    statuses = simulate(only: [], () => tasks.map_index(3, i => {
      if i == 0 { return book(cat, "address", monday.at("15:00")).status() }
      boss.delete("/accounts/{ids["cat"]}").status()
    }))

    expect statuses[0] is 201 | 401 and statuses[1..].sorted() == [204, 404]
    expect becomes_true(1m, () => {
      all_callbacks(boss) == ["10:00 al ann payment", "10:00 bea bob address"]
    })
  })
}

test "of two admins who try to close each other at once, the later one stays" with scenarios {
  with_server(() => {
    restart_with_admin("chief")
    admins = [Person("boss", :admin), Person("chief", :admin)]
    statuses = simulate(only: [], () => tasks.map_index(2, i => {
      admins[i].client.delete("/accounts/{admins[1 - i].id}").status()
    }))

    expect statuses == [403, 204] or statuses == [401, 204]
    expect supervisors(admins[1].client) == ["chief true"]
  })
}

test "whatever fails, an account that an admin has closed gives up its time" with scenarios {
  with_server(() => {
    Monday { boss, ann, cat, ids, .. } = open_monday()
    leave_ann_waiting(boss)
    reply = simulate(() => boss.delete("/accounts/{ids["cat"]}"))
    if reply.end is :status(204) or cat.get("/appointments").status() != 200 {
      expect cat.get("/appointments").status() == 401
      expect becomes_true(
        10m,
        () => appointments_of(ann) == ["payment booked at 10:30, was 10:00, 1 move"],
      )
    } else {
      expect [ann, cat].flat_map(appointments_of)
        == ["payment waiting, was 10:00, 1 move", "payment booked at 10:30"]
    }
  })
}

// ## Against a plain model

type OneOfFive = Int where 0 <= it < 5

// Bob signs up by himself, so restarting with his name adds nobody while his account is open.
const people: List<Text> = ["boss", "chief", "head", "ace", "bob"]

// `by` and `whom` count round the accounts that are open.
type AccountStep =
  | restart(name: OneOfFive, sets_clock_back: Bool)
  | appoint(by: OneOfFive, whom: OneOfFive)
  | dismiss(by: OneOfFive, whom: OneOfFive)
  | close(by: OneOfFive, whom: OneOfFive)
  | leave(whom: OneOfFive)

type Standing = claimant | supervisor | admin

data Person { name: Text, id: Text, client: TestClient, standing: Standing }

fn Person.new(name: Str, standing: Standing) -> Person {
  Person { name, id: id_of(name), client: log_in(name), standing }
}

// A plain model of who may act on whom. `open` is in the order that the accounts were made.
data Accounts { open: List<Person>, used_names: Set<Text> }

fn Accounts.place(self, drawn: Int) -> Int { drawn % @open.size }

// Checks the reply to one account's attempt on another, and returns true if it was allowed.
fn Accounts.check_attempt(self, by: Int, whom: Int, reply: Reply) -> Bool {
  match @open[by].standing {
    :claimant => expect reply.status() == 403
    :supervisor => expect refusal(reply) == "403 admin_only"
    :admin if @open[whom].standing is :admin and whom >= by =>
      expect refusal(reply) == "403 outranked"
    :admin => expect reply.status() == 204
  }

  reply.status() == 204
}

fn Accounts.set_standing(edit self, by: Int, whom: Int, method: Str, standing: Standing) {
  reply = @open[by].client.call(method, "/supervisors/{@open[whom].name}", "")
  if @check_attempt(by, whom, reply) { @open[whom].standing = standing }
}

fn Accounts.play(edit self, step: AccountStep) {
  match step {
    :restart(nth, sets_clock_back) => {
      name = people[nth]
      if sets_clock_back { move_clock(-1h) }
      restart_with_admin(name)
      if not @used_names.has(name) and @open.all(person => person.name != name) {
        @open.push(Person(name, :admin))
      }

      @used_names.add(name)
    }
    :appoint(by, whom) => @set_standing(@place(by), @place(whom), "PUT", :supervisor)
    :dismiss(by, whom) => @set_standing(@place(by), @place(whom), "DELETE", :claimant)
    :close(by, whom) => {
      target = @open[@place(whom)]
      reply = @open[@place(by)].client.delete("/accounts/{target.id}")
      if @check_attempt(@place(by), @place(whom), reply) {
        expect target.client.get("/appointments").status() == 401
        _ = @open.remove(@place(whom))
      }
    }
    :leave(whom) => {
      Person { name, client, .. } = @open[@place(whom)]
      if @open.size > 1 {
        close_account(name, client)
        _ = @open.remove(@place(whom))
      }
    }
  }

  staff = @open.filter(person => person.standing is not :claimant)
  listed = staff.map(person => "{person.name} {person.standing is :admin}").sorted()
  for Person { client, standing, .. } in @open {
    if standing is :admin { expect supervisors(client) == listed }
    expect client.get("/callbacks?{monday.whole()}").status()
      == if standing is :claimant { 403 } else { 200 }
  }
}

test "whatever has happened, an admin outranks everyone but themselves and later admins" (
  steps: [AccountStep; 12],
) with scenarios {
  set_time_limit(120s)
  with_server(() => {
    _ = sign_up("bob")
    var accounts = Accounts {
      open: [Person("boss", :admin), Person("bob", :claimant)],
      used_names: Set.of(["boss"]),
    }

    for step in steps { accounts.play(step) }
  })
}
