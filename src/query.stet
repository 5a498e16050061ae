// The queries that name a period. Each gives it through `checked`, so no route checks one by hand.
import error
import url
import server/http { Later, Request }
import ./half_hour { HalfHour, Period }
import ./office { Name }

// Each of these has its own `from` and `to`. With a `Flat` field, or as two inputs, the library
// would report a different field when a query has several faults.
pub data PeriodQuery is http.Query { from: HalfHour, to: HalfHour }
pub data PagedQuery is http.Query { from: HalfHour, to: HalfHour, cursor: Text = "" }

pub data CallbackQuery is http.Query {
  from: HalfHour,
  to: HalfHour,
  agent: Name?,
  cursor: Text = "",
}

pub fn PagedQuery.checked(self) -> Period { PeriodQuery { from: @from, to: @to }.checked() }
pub fn CallbackQuery.checked(self) -> Period { PeriodQuery { from: @from, to: @to }.checked() }

const max_period_days = 31

pub fn PeriodQuery.checked(self) -> Period {
  error.check(
    @from < @to <= @from.plus(max_period_days * half_hour.per_day),
    "`to` must be after `from`, by at most 31 days",
    code: "bad_period",
  )

  Period { from: @from, to: @to }
}

// Reads and checks the period of a write that has no body.
pub fn period_of_write(request: Request, later: Later<PeriodQuery>) -> Period {
  refuse_other_parameters(request)
  later.read().checked()
}

// The same, for a write that has one. A malformed body is refused ahead of a bad period.
pub fn period_and_body<T: http.Input>(
  request: Request,
  later: Later<PeriodQuery>,
  later_body: Later<T>,
) -> (Period, T) {
  refuse_other_parameters(request)
  (asked, body) = (later.read(), later_body.read())
  (asked.checked(), body)
}

// The library ignores an unknown parameter, so one that was meant to narrow a write would let it
// reach further than its sender thought.
pub fn refuse_other_parameters(request: Request) {
  for url.Param { name, .. } in url.parse_query(request.target().cut('?').1 else "") {
    if name is not "from" | "to" {
      fail error.with_field(error.bad_request("isn't a known field", code: "unknown_name"), name)
    }
  }
}
