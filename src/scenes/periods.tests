// The period that a request names in its query.
import server/scenarios
import ../main { with_server }
import ./days { last_monday, monday }
import ./offices { Monday, open_monday }
import ./replies { appointments_of, half_hours_in, refusal, refusal_and_field }
import ./requests { report_sick, upload_counts }

// ## Unknown parameters

const beas_shift = `{"shifts":[{"agent":"bea","from":"2027-03-01T09:00","to":"2027-03-01T17:00"}]}`

// Each is a method, a path, a period and a body. With just that period, each changes the snapshot.
const writes_with_a_period: List<(Text, Text, Text, Text)> = [
  ("PUT", "/shifts", monday.whole(), beas_shift),
  ("PUT", "/absences/al", monday.whole(), ""),
  ("DELETE", "/absences/al", monday.whole(), ""),
  ("DELETE", "/call-counts", last_monday.whole(), ""),
  ("POST", "/rebalance", monday.whole(), ""),
]

// This is `open_monday`, with a sick call to withdraw and a shortfall to relieve.
fn open_for_writes() -> Monday {
  office = open_monday()
  expect report_sick(office.boss, "al", monday.between("16:00", "17:00")).status() == 200
  expect half_hours_in(upload_counts(office.boss, last_monday, [("10:00", 1)]))
    == ["10:00 needs 1, lacks 1"]
  office
}

// The plan, and everyone's appointments.
fn Monday.snapshot(self) -> List<Text> {
  [@boss.get("/plan?{monday.whole()}").body] + [@ann, @bob, @cat].flat_map(appointments_of)
}

test "one agent's shifts don't replace everyone's, and a preview isn't carried out" with scenarios {
  with_server(() => {
    office = open_monday()
    (boss, before) = (office.boss, office.snapshot())
    expect refusal_and_field(boss.put("/shifts?{monday.whole()}&agent=bea", beas_shift))
      == "400 unknown_name agent"
    for (method, path) in [
      ("PUT", "/absences/al"),
      ("DELETE", "/absences/al"),
      ("DELETE", "/call-counts"),
      ("POST", "/rebalance"),
    ] {
      expect refusal_and_field(boss.call(method, "{path}?{monday.whole()}&preview=true", ""))
        == "400 unknown_name preview"
    }

    expect office.snapshot() == before
    expect boss.get("/callbacks?{monday.whole()}&preview=true").status() == 200
  })
}

// The server refuses a very long address before it looks at the route.
type ShortText = Text where it.size <= 500

test "every write with a period names any other parameter, however it's sent, and changes nothing" (
  drawn: ShortText,
) with scenarios {
  set_time_limit(120s)
  with_server(() => {
    office = open_for_writes()
    (boss, before, name) = (office.boss, office.snapshot(), "x{drawn}")
    as_in_a_body = boss.post("/agents", `{"extra":1}`)
    for (method, path, period, body) in writes_with_a_period {
      sent = name.percent_encode()
      for query in ["{sent}=1&{period}", "{period}&{sent}=", period.replace("&", "&{sent}&")] {
        expect refusal_and_field(boss.call(method, "{path}?{query}", body))
          == "400 unknown_name {name}"
      }

      expect boss.call(method, "{path}?{period}&extra=1", body).body == as_in_a_body.body

      for (query, field) in [
        ("{period}&cursor=", "cursor"),
        ("{period}&TO=2027-03-03", "TO"),
        ("{period}&{"a".repeat(101)}%0A=1", "{"a".repeat(101)}\n"),
        (period.replace("to=", "too="), "too"),
      ] {
        expect refusal_and_field(boss.call(method, "{path}?{query}", body))
          == "400 unknown_name {field}"
      }

      for odd in ["=1", "%ff=1", "%zz"] {
        expect refusal(boss.call(method, "{path}?{period}&{odd}", body)) == "400 unknown_name"
      }
    }

    expect office.snapshot() == before
  })
}

test "every write with a period takes it however it's spelled" with scenarios {
  (method, path, period, body) = each(writes_with_a_period)
  with_server(() => {
    office = open_for_writes()
    before = office.snapshot()
    query = "&{period.replace("to=", "&%74o=")}&"
    expect office.boss.call(method, "{path}?{query}", body).status() == 200
    expect office.snapshot() != before
  })
}

// ## The order of refusals

const too_long = "from=2027-03-01&to=2027-04-02"

test "a write checks its parameters, then its body, then its period, and then its agent"
    with scenarios {
  with_server(() => {
    boss = open_monday().boss
    with_extra = `{"shifts":[],"extra":1}`
    expect refusal_and_field(boss.put("/shifts?{too_long}&agent=bea", with_extra))
      == "400 unknown_name agent"
    expect refusal_and_field(boss.put("/shifts?{too_long}", with_extra)) == "400 unknown_name extra"
    expect refusal(boss.put("/shifts?{too_long}", `{"shifts":[]}`)) == "400 bad_period"

    expect refusal(report_sick(boss, "nobody", "{monday.whole()}&preview=true"))
      == "400 unknown_name"
    expect refusal(report_sick(boss, "nobody", too_long)) == "400 bad_period"
    expect report_sick(boss, "nobody", monday.whole()).status() == 404
  })
}

test "every read refuses a period that's too long, once it has checked the caller" with scenarios {
  with_server(() => {
    Monday { boss, alan, ann, .. } = open_monday()
    for path in ["/callbacks", "/outcomes", "/plan", "/forecast", "/subjects/payment/openings"] {
      expect refusal(boss.get("{path}?{too_long}")) == "400 bad_period"
    }

    expect refusal(alan.get("/my-callbacks?{too_long}")) == "400 bad_period"
    expect ann.get("/my-callbacks?{too_long}").status() == 403
  })
}

test "a list names an undecodable cursor, then a missing period, and then a repeated cursor"
    with scenarios {
  with_server(() => {
    Monday { boss, alan, .. } = open_monday()
    for (client, path) in [(boss, "/callbacks"), (boss, "/outcomes"), (alan, "/my-callbacks")] {
      expect refusal_and_field(client.get("{path}?cursor=%ff")) == "400 bad_request cursor"
      expect refusal_and_field(client.get("{path}?cursor=a&cursor=b")) == "400 bad_request from"
      expect refusal_and_field(client.get("{path}?{monday.whole()}&cursor=a&cursor=b"))
        == "400 bad_request cursor"
    }
  })
}
