// The requests that only read.
import ./protocol { Query, Reply }
import ./state { State }

pub fn answer(state: State, query: Query, now: Moment) -> Reply {
  match query {
    :requirements => listing(state.requirements.all().map(row => "{row.key()} {row.value().text}"))
    :units => listing(state.units.all().map(row => "{row.key()} {row.value().description}"))
    :instruments => listing(instruments(state, now))
  }
}

fn listing(take details: List<Text>) -> Reply { Reply { details } }

fn instruments(state: State, now: Moment) -> List<Text> {
  state.calibrations.all_by(it => it.by_instrument).values().map(calibration => {
    certificate = calibration.certificate
    current = state.current_calibration(certificate.instrument, certificate.symbol)
    standing = if current?.number != calibration.number {
      "replaced"
    } else if certificate.has_expired(now) {
      "expired"
    } else {
      "current"
    }

    "{calibration.text()}: {standing}"
  })
}
