// The requests that only read.
import ./protocol { Query, Reply }
import ./state { State }

pub fn answer(state: State, query: Query) -> Reply {
  match query {
    :requirements => Reply {
      details: state.requirements.all().map(row => "{row.key()} {row.value().text}"),
    }
  }
}
