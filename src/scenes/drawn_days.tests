// Plays generated steps through Monday morning, and checks what must hold whatever they were.
import server/scenarios { TestClient, becomes_true, move_clock }
import ../main { with_server }
import ../sample
import ./days { monday }
import ./offices { Monday, open_monday }
import ./replies { appointments_of, links, rows, supervisors }
import ./requests {
  book, close_account, id_of, link, post_outcome, report_sick, reschedule, sign_up,
}

type OneOfThree = Int where 0 <= it < 3

// Half hours count from 09:30 on Monday.
type EarlyHalfHour = Int where 0 <= it < 8

fn monday_at(nth: Int) -> Text { "{sample.at("09:30").plus(nth - 48)}" }

// The three accounts are named eve0 to eve2. What they try, and an outcome, may be refused.
type DayStep =
  | book(account: OneOfThree, is_payment: Bool, start: EarlyHalfHour)
  | pick(account: OneOfThree, start: EarlyHalfHour)
  | cancel(account: OneOfThree)
  | report_al_sick(from: EarlyHalfHour, is_all_day: Bool)
  | record(outcome: OneOfThree)
  | link_to_bea(account: OneOfThree)
  | appoint(account: OneOfThree)
  | wait_half_an_hour

fn play_day(boss: TestClient, accounts: [TestClient], step: DayStep) {
  match step {
    :book(account, is_payment, start) => {
      subject = if is_payment { "payment" } else { "address" }
      _ = book(accounts[account], subject, monday_at(start))
    }
    :pick(account, start) => _ = reschedule(accounts[account], "payment", monday_at(start))
    :cancel(account) => _ = accounts[account].delete("/appointments/payment")
    :report_al_sick(from, is_all_day) => {
      to = monday_at(if is_all_day { 15 } else { from + 1 })
      expect report_sick(boss, "al", "from={monday_at(from)}&to={to}").status() == 200
    }
    :record(outcome) => {
      first =
        rows(boss.get("/callbacks?{monday.whole()}"), "callbacks", "claimant subject start").first()
      [claimant, subject, start] = (first else return).words().list() else panic("it has three")
      sent = ["reached", "no_answer", "not_made"][outcome]
      _ = post_outcome(boss, claimant, subject, monday.at(start), sent)
    }
    :link_to_bea(account) => expect link(boss, "bea", "eve{account}").status() == 204
    :appoint(account) => expect boss.put("/supervisors/eve{account}", "").status() == 204
    :wait_half_an_hour => move_clock(30m)
  }
}

test "through any day, the call lists have each time and move just as its claimant sees them" (
  steps: [DayStep; 16],
) with scenarios {
  set_time_limit(120s)
  with_server(() => {
    Monday { boss, alan, ann, bob, cat, .. } = open_monday()
    accounts = List.filled_by(3, nth => sign_up("eve{nth}"))
    (names, claimants) = (["ann", "bob", "cat", "eve0", "eve1", "eve2"], [ann, bob, cat] + accounts)
    for step in steps {
      play_day(boss, accounts, step)
      var seen = List<Text>()
      for nth, claimant in claimants {
        own = rows(claimant.get("/appointments"), "appointments", "status subject start moved_from")
        for row in own {
          (status, rest) = row.cut(' ')
          if status is "booked" | "past" { seen.push("{names[nth]} {rest else ""}") }
        }
      }

      listed = boss.get("/callbacks?{monday.whole()}")
      expect rows(listed, "callbacks", "name subject start moved_from").sorted() == seen
      expect alan.get("/my-callbacks?{monday.whole()}").body
        == boss.get("/callbacks?{monday.whole()}&agent=al").body
    }
  })
}

test "whatever a stranger holds, closing their accounts leaves the office nothing of theirs" (
  steps: [DayStep; 20],
  closes_own: [Bool; 3],
) with scenarios {
  set_time_limit(120s)
  with_server(() => {
    Monday { boss, ann, bob, cat, .. } = open_monday()
    for (claimant, subject) in [(ann, "payment"), (bob, "address"), (cat, "payment")] {
      expect claimant.delete("/appointments/{subject}").status() == 204
    }

    accounts = List.filled_by(3, nth => sign_up("eve{nth}"))
    for step in steps { play_day(boss, accounts, step) }

    for nth, account in accounts {
      if closes_own[nth] {
        close_account("eve{nth}", account)
      } else {
        expect boss.delete("/accounts/{id_of("eve{nth}")}").status() == 204
      }

      expect account.get("/appointments").status() == 401
    }

    expect becomes_true(1m, () => {
      ["callbacks", "waiting", "outcomes"].all(list => {
        boss.get("/{list}?{monday.whole()}").int_at("{list}.size") == 0
      })
    })

    expect links(boss) == ["al alan"] and supervisors(boss) == ["boss true"]
    expect appointments_of(sign_up("eve0")) == []
  })
}
