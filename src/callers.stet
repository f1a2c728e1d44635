// Who is on a connection. Each token in TOKENS belongs to a role and a name, as in "escort/ann".
import net
import server/auth_throttle
import server/config
import ./names { Name }
import ./refusal { Refusal }

pub type Role = kiosk | escort | security

pub data Caller { role: Role, name: Name }

pub fn read_tokens() -> config.Tokens {
  tokens = config.tokens_from_env("TOKENS")
  if tokens.names().any(owner => parse_owner(owner) is none) {
    fail config.exit_error(
      2,
      "each name in TOKENS has to be kiosk/NAME, escort/NAME or security/NAME",
    )
  }

  tokens
}

pub fn sign_in(socket: net.Conn, token: Str, tokens: config.Tokens) -> Caller {
  match auth_throttle.verify_token_text(socket, token, tokens) {
    :valid(owner) => parse_owner(owner) else panic("read_tokens checked every owner")
    :invalid => fail Refusal.bad_token
    :try_later => fail Refusal.too_many_tries
  }
}

fn parse_owner(owner: Str) -> Caller? {
  (role, name) = owner.cut('/')
  Caller { role: try Role.from_name(role), name: try Name.of(try name) }
}

expect parse_owner("escort/ann") == Caller { role: :escort, name: "ann" }
expect parse_owner(each("ann", "escort/", "boss/ann", "escort/Ann")) is none
