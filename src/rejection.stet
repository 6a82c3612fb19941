// Why a well-formed request was refused. A refused request changes nothing.

pub table Rejection | message: Str {
  forbidden         | "your role doesn't allow that"
  exists            | "that id is already in use"
  full              | "the server has no room for another of those"
  no_requirement    | "a requirement that this names isn't registered"
  no_procedure      | "there's no such procedure or revision"
}
