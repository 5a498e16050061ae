// Claimants book, pick new times and cancel.
import tasks
import server/scenarios { TestClient, becomes_true, day, wait }
import ../main { with_server }
import ./days { last_tuesday, monday, tuesday }
import ./offices { Monday, open_monday, open_office }
import ./replies { first_start, refusal_and_field, rows }
import ./requests { book, reschedule, sign_up, upload_counts }

fn openings(claimant: TestClient, subject: Str) -> Text {
  claimant.get("/subjects/{subject}/openings?{tuesday.between("00:00", "23:30")}")
    .json_at("openings")
}

test "a claimant books an opening, which a supervisor then finds on the agent's list"
    with scenarios {
  with_server(() => {
    (boss, ann, bo) = (open_office(), sign_up("ann"), sign_up("bo"))
    expect openings(ann, "payment") == `["2027-03-02T10:00","2027-03-02T10:30"]`
    expect book(ann, "payment", tuesday.at("10:00")).status() == 201
    expect book(ann, "payment", tuesday.at("10:30")).text_at("error") == "already_booked"
    expect book(ann, "forms", tuesday.at("10:00")).text_at("error") == "clash"
    expect book(ann, "tax", tuesday.at("10:30")).text_at("error") == "unknown_subject"
    expect book(ann, "forms", tuesday.at("10:15")).status() == 400
    expect book(bo, "payment", tuesday.at("10:00")).text_at("error") == "not_open"
    expect openings(bo, "payment") == `["2027-03-02T10:30"]`
    expect book(bo, "forms", tuesday.at("10:00")).status() == 201

    expect ann.get("/appointments").int_at("appointments.size") == 1
    expect ann.get("/appointments").text_at("appointments.0.status") == "booked"
    callbacks = boss.get("/callbacks?{tuesday.between("10:00", "11:00")}&agent=al")
    expect callbacks.int_at("callbacks.size") == 1
    expect callbacks.text_at("callbacks.0.subject") == "payment"
    expect callbacks.text_at("callbacks.0.phone") == "555 0100"
    plan = boss.get("/plan?{tuesday.between("10:00", "10:30")}")
    expect plan.int_at("half_hours.0.callbacks") == 2 and plan.int_at("half_hours.0.open") == 0
    expect plan.int_at("half_hours.0.line.agents") == 1

    wait(2 * day)
    expect ann.get("/appointments").text_at("appointments.0.status") == "past"
  })
}

test "a phone number has 3 to 20 digits in 40 characters, and is kept as it's typed"
    with scenarios {
  with_server(() => {
    Monday { boss, cat, .. } = open_monday()
    for phone in ["12", "1".repeat(21), "555 0100 x12", "555".pad_end(41)] {
      expect refusal_and_field(book(cat, "address", monday.at("15:00"), phone))
        == "400 bad_request phone"
    }

    expect book(cat, "address", monday.at("15:00"), "+1 (555) 010-01.00").status() == 201
    listed = boss.get("/callbacks?{monday.between("15:00", "15:30")}")
    expect rows(listed, "callbacks", "phone") == ["+1 (555) 010-01.00"]
  })
}

test "rescheduling frees the old time, unless the new one is refused" with scenarios {
  with_server(() => {
    (_, ann, bo) = (open_office(), sign_up("ann"), sign_up("bo"))
    expect book(ann, "payment", tuesday.at("10:00")).status() == 201
    expect reschedule(bo, "payment", tuesday.at("10:30")).text_at("error") == "no_appointment"
    expect reschedule(ann, "payment", tuesday.at("10:00")).status() == 200
    expect reschedule(ann, "payment", tuesday.at("10:30")).text_at("start") == "2027-03-02T10:30"
    expect book(bo, "payment", tuesday.at("10:00")).status() == 201
    expect reschedule(ann, "payment", tuesday.at("10:00")).text_at("error") == "not_open"
    expect first_start(ann) == "2027-03-02T10:30"
  })
}

test "canceling or closing the account frees the time" with scenarios {
  with_server(() => {
    (_, ann, bo) = (open_office(), sign_up("ann"), sign_up("bo"))
    expect book(ann, "payment", tuesday.at("10:00")).status() == 201
    expect bo.delete("/appointments/payment").status() == 404
    expect ann.delete("/appointments/payment").status() == 204
    expect book(bo, "payment", tuesday.at("10:00")).status() == 201
    expect bo.delete("/me").status() == 204
    expect becomes_true(1m, () => openings(ann, "payment").contains("T10:00"))
  })
}

// ## Races

test "claimants who book at the same time get only what the line can spare" with scenarios {
  with_server(() => {
    boss = open_office()

    // These need two agents.
    expect upload_counts(boss, last_tuesday, [("10:00", 4)]).status() == 200
    claimants = [sign_up("ann"), sign_up("bo"), sign_up("col")]
    statuses = simulate(only: [], () => {
      tasks.map_index(3, i => book(claimants[i], "forms", tuesday.at("10:00")).status())
    })

    expect statuses.sorted() == [201, 409, 409]
  })
}

test "two bookings for one issue at the same time give one appointment" with scenarios {
  with_server(() => {
    (_, ann) = (open_office(), sign_up("ann"))
    statuses = simulate(only: [], () => {
      tasks.map_index(2, i => book(ann, "forms", tuesday.at(["10:00", "10:30"][i])).status())
    })

    expect statuses.sorted() == [201, 409]
  })
}

// ## The limit on tries

test "one claimant can't fill the store with replies that are kept for retries" with scenarios {
  with_server(() => {
    (_, eve, ann) = (open_office(), sign_up("eve"), sign_up("ann"))
    expect book(eve, "forms", tuesday.at("10:00")).status() == 201
    statuses = List.filled_by(300, nth => {
      keyed = eve.with_header("idempotency-key", "key-{nth}")
      reschedule(keyed, "forms", tuesday.at("10:00")).status()
    })

    expect statuses.last() == 429
    expect book(ann, "forms", tuesday.at("10:00")).status() == 201
  })
}

test "however a claimant keeps changing an appointment, they get 200 times and then ten an hour"
    with scenarios {
  // Each is sent over and over. A time is a booking, or a new time if there's an appointment.
  cycle = each("10:00", "10:00 10:30", "10:00 cancel", "10:00 10:30 cancel").words().list()
  with_server(() => {
    (_, eve) = (open_office(), sign_up("eve"))
    var is_booked = false
    for allowed in [200, 10] {
      var accepted = 0
      for nth in 0..2 * allowed + 20 {
        step = cycle[nth % cycle.size]
        if step == "cancel" {
          // This is never refused, and there can't be more of these than bookings.
          expect eve.delete("/appointments/forms").status() == if is_booked { 204 } else { 404 }
          is_booked = false
          continue
        }

        when = tuesday.at(step)
        reply = if is_booked { reschedule(eve, "forms", when) } else { book(eve, "forms", when) }
        if reply.status() == 429 { continue }
        expect reply.status() == if is_booked { 200 } else { 201 }
        (is_booked, accepted) = (true, accepted + 1)
      }

      expect accepted == allowed
      wait(1h)
    }
  })
}
