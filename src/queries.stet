// The requests that only read.
import ./documents
import ./guidance
import ./hindsight { Hindsight }
import ./procedures { Procedure }
import ./protocol { Query, Reply }
import ./records
import ./report
import ./runs { Run }
import ./signatures { Signature }
import ./state { State }
import ./verdicts

pub fn answer(state: State, query: Query, now: Moment) -> Reply {
  match query {
    :requirements => listing(
      state.requirements.all()
        .map(row => registration(row.key(), row.value().signed, row.value().text))
    )
    :units => listing(
      state.units.all()
        .map(row => registration(row.key(), row.value().signed, row.value().description))
    )
    :instruments => listing(instruments(state, now))
    :procedures => listing(state.current_procedures().map(procedure => heading(procedure)))
    :procedure(id, revision) => {
      procedure = state.procedure(id, revision)
      Reply {
        details: documents.write(procedure.document) + ["END"],
        status: "OK revision {procedure.revision}, released {procedure.signed.text()}",
      }
    }
    :next(number) => guidance.reply(state, number, now)
    :record(number) => {
      run = state.run(number)
      Reply {
        details: records.run_lines(state, run),
        status: "OK run {number} {guidance.status(run)}",
      }
    }
    :report(unit) => report.report(state, unit)
    :trace(requirement, unit) => report.trace(state, requirement, unit)
    :open_runs => listing(open_runs(state))
    :runs_of(unit) =>
      listing(state.run_numbers_of(unit).map(number => summary(number, state.run(number))))
    :plans => listing(state.plans.all().map(row => row.value().heading(row.key())))
    :verdict(plan) => verdicts.verdict(state, plan)
  }
}

fn listing(take details: List<Text>) -> Reply { Reply { details } }

fn registration(id: Str, signed: Signature, text: Str) -> Text {
  "{id}, registered {signed.text()}: {text}"
}

fn heading(procedure: Procedure) -> Text {
  "{procedure.name()}, released {procedure.signed.text()}: {procedure.document.title}"
}

fn summary(number: Int, run: Run) -> Text {
  "run {number}, {run.procedure.name()} on {run.unit} by {run.engineer()}: {guidance.status(run)}"
}

fn open_runs(state: State) -> List<Text> {
  var lines = List<Text>()
  for row in state.runs.all() {
    if row.value().is_open() { lines.push(summary(row.key(), row.value())) }
  }

  lines
}

fn instruments(state: State, now: Moment) -> List<Text> {
  var hindsight = Hindsight(state)
  state.calibrations.all_by(it => it.by_instrument).values().map(calibration => {
    certificate = calibration.certificate
    in_force = state.last_in_force(certificate.instrument, certificate.symbol)
    condition: Text = if hindsight.revocation_reaching(calibration) is some(reason) {
      "revoked {reason.line()}"
    } else if in_force != calibration.number {
      "replaced"
    } else if certificate.has_expired(now) {
      "expired"
    } else {
      "current"
    }

    "{calibration.text()}, entered {calibration.signed.text()}: {condition}"
  })
}
