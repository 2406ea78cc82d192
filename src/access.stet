// Who is calling. Everyone has a token from the server's settings.
import settings
import server/auth
import server/config
import server/http

pub const manager_role = 1
const user_role = 0

// A user is an instrument or a reader.
pub type Tokens { managers: config.Tokens, users: config.Tokens }

pub fn Tokens.from_settings() -> Tokens {
  managers = config.tokens_from_env("MANAGER_TOKENS")
  users = config.tokens_from_env("USER_TOKENS")
  if managers.overlaps(users) or users.names().any(name => managers.has(name)) {
    fail settings.invalid("USER_TOKENS", "shares a name or a token with MANAGER_TOKENS")
  }

  Tokens { managers, users }
}

pub fn Tokens.sign_in(self, request: http.SignInRequest) -> auth.SignIn<Text> {
  // Only a token from MANAGER_TOKENS gives a manager's role.
  claim before auth.by_proof(given, role) {
    role < manager_role or any auth.verify_token(_, tokens) returned found {
      identical(tokens, @managers) and identical(found, given)
    }
  }

  if auth.verify_token(request.bearer(), @managers) is some(proof) {
    return auth.by_proof(proof, manager_role)
  }

  auth.by_proof(auth.verify_token(request.bearer(), @users), user_role)
}
