// Who is signed in, and what each role may do.
import net
import server/auth
import server/auth_throttle
import server/config
import server/credentials
import ./words { Name }

// A role's position here is its number in the people file.
pub type Role = auditor | engineer | quality

// What a request needs of the person who sends it.
pub type Duty = reading | testing | approving

pub table may(role: Role, duty: Duty) -> Bool {
  _                     | :reading   => true
  :engineer or :quality | :testing   => true
  :quality              | :approving => true
  _                     | _          => false
}

// Only `People.sign_in` makes one of these.
pub type Person { pub readonly name: Name, pub readonly role: Role }

pub type People { tokens: config.Tokens, by_name: Map<Text, Person> }
  claim every name, person in @by_name { person.name == name }

pub fn load(file: Path) -> People {
  tokens = config.tokens_from_file(file)
  var by_name = Map<Text, Person>()
  for listed in tokens.names() {
    name = Name.of(listed)
      else fail config.exit_error(2, "the name {listed} isn't 1 to 64 of a-z 0-9 - _ . @")
    [role] = Role.all.filter(role => tokens.names_with(Int(role)).has(listed))
      else fail config.exit_error(2, "{listed} needs exactly one role, which is 0, 1 or 2")
    by_name[listed] = Person { name, role }
  }

  People { tokens, by_name }
}

pub spec fn People.lists_tester(self, name: Str) -> Bool {
  @by_name.get(name)?.role is some(:engineer | :quality)
}

// Returns the name only if it's listed, exactly so, as an engineer or as quality.
pub fn People.tester_named(self, name: Str) -> Name? {
  claim (result is not none) == @lists_tester(name)

  person = try @by_name.get(name)
  if may(person.role, :testing) { person.name } else { none }
}

pub fn People.sign_in(self, socket: net.Conn, token: Str) -> auth_throttle.Outcome<Person> {
  match auth_throttle.verify_token_text(socket, token, @tokens) {
    :valid(name) => {
      person = @by_name.get(name) else panic("every token's owner was loaded")
      if @is_listed_with(token, person.role) { :valid(person) } else { :invalid }
    }
    :invalid => :invalid
    :try_later => :try_later
  }
}

// `load` can only ask who has each known role, so it misses an unknown one on a second line.
// Nothing here slows down guesses, so pass only a token that has been verified.
fn People.is_listed_with(self, token: Str, role: Role) -> Bool {
  auth.by_token(credentials.any_from_text(token), @tokens) is :known(owner)
    and owner.role == Int(role)
}
