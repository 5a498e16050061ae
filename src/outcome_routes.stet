// Agents and supervisors record how each call went, and supervisors read the record.
import error
import json { Json }
import server/http { Request, Response, SignedIn, Staff }
import server/verbs { Verbs }
import ./access
import ./half_hour { HalfHour }
import ./limits
import ./office { Name }
import ./outcome { Outcome, Recorded }
import ./query { PagedQuery }
import ./recording { Refusal }
import ./state { database }
import ./views

pub fn add_routes(edit router: http.Router<Text>) {
  router.read("GET /outcomes", list)
  router.with(limits.placements, group => { group.write("POST /outcomes", record) })
}

fn refused(refusal: Refusal) -> error.Error {
  match refusal {
    :no_callback => error.new(404, "there's no such callback", code: "no_callback")
    :already_recorded => error.conflict("that call has another outcome", code: "already_recorded")
    :too_early => error.conflict("that half hour hasn't begun", code: "too_early")
    :too_late => error.conflict("that half hour was before yesterday", code: "too_late")
  }
}

data OutcomeForm is Json { claimant: Text, subject: Name, start: HalfHour, outcome: Outcome }

// Other accounts get 403 whatever they send, even under an idempotency key that once worked. A link
// may end before the change gets its turn, so that asks again.
fn record(caller: SignedIn<Text>, request: Request, later: http.Later<OutcomeForm>) -> Response {
  _ = access.require_recorder(database.state(), caller.id, caller.role)
  OutcomeForm { claimant, subject, start, outcome } = later.read()
  database.write(request, caller, (state, tx) => {
    by = access.require_recorder(state, tx.user_id, tx.role)
    now = state.office.half_hour_at(tx.now)
    recording.record(edit state, by, (claimant, subject, start), outcome, now) catch e {
      fail refused(e)
    }

    http.empty(204)
  })
}

data OutcomeRow {
  start: HalfHour,
  agent: Text,
  claimant: Text,
  name: Text?,
  subject: Text,
  outcome: Outcome,
}

OutcomeRow is Json { writes_null = true }

data OutcomePage { outcomes: List<OutcomeRow>, next: Text? }
OutcomePage is Json { writes_null = true }

fn list(_: Staff<Text>, request: Request, asked: PagedQuery) -> OutcomePage {
  period = asked.checked()
  page = database.read(request, state => {
    rows = state.outcomes.all_by(it => it.start).from(period.from).before(period.to)
    rows.page(asked.cursor, limits.page_size, (call, recorded) => (call, recorded))
  })

  accounts = database.members()
  outcomes = page.items.map((((claimant, subject, start), Recorded { agent, outcome })) => {
    OutcomeRow { start, agent, claimant, name: views.name_of(accounts, claimant), subject, outcome }
  })

  OutcomePage { outcomes, next: page.next }
}
