// The requests that only read.
import ./documents
import ./guidance
import ./procedures { Procedure }
import ./protocol { Query, Reply }
import ./state { State }

pub fn answer(state: State, query: Query, now: Moment) -> Reply {
  match query {
    :requirements => listing(state.requirements.all().map(row => "{row.key()} {row.value().text}"))
    :units => listing(state.units.all().map(row => "{row.key()} {row.value().description}"))
    :instruments => listing(instruments(state, now))
    :procedures => listing(state.current_procedures().map(procedure => heading(procedure)))
    :procedure(id, revision) => {
      procedure = state.procedure(id, revision)
      Reply {
        details: documents.write(procedure.document) + ["END"],
        status: "OK revision {procedure.revision}",
      }
    }
    :next(number) => guidance.reply(state, number, now)
  }
}

fn listing(take details: List<Text>) -> Reply { Reply { details } }

fn heading(procedure: Procedure) -> Text {
  "{procedure.name()}, released {procedure.signed.text()}: {procedure.document.title}"
}

fn instruments(state: State, now: Moment) -> List<Text> {
  state.calibrations.all_by(it => it.by_instrument).values().map(calibration => {
    certificate = calibration.certificate
    current = state.current_calibration(certificate.instrument, certificate.symbol)
    standing = if current?.number != calibration.number {
      "replaced"
    } else if certificate.has_expired(now) {
      "expired"
    } else {
      "current"
    }

    "{calibration.text()}: {standing}"
  })
}
