// Who may call. Release staff manage releases, and support staff and their agents ask for kits.
import settings
import server/auth
import server/config
import server/http

const support_role = 0

// A route that takes an `http.Staff` needs this role.
pub const release_role = 1

pub type Callers { release_staff: config.Tokens, support: config.Tokens }

pub fn Callers.from_env() -> Callers {
  release_staff = config.tokens_from_env("RELEASE_TOKENS")
  support = config.tokens_from_env("SUPPORT_TOKENS")
  if support.overlaps(release_staff) or support.names().any(name => release_staff.has(name)) {
    fail settings.invalid("SUPPORT_TOKENS", "it shares a name or a token with RELEASE_TOKENS")
  }

  Callers { release_staff, support }
}

pub fn Callers.sign_in(self, request: http.SignInRequest) -> auth.SignIn<Text> {
  // Only one of release staff's tokens gives their role.
  claim before auth.by_proof(given, role) {
    if role >= release_role {
      last auth.verify_token(_, tokens) returned verified
        and identical(tokens, @release_staff)
        and identical(verified, given)
    }
  }

  if auth.verify_token(request.bearer(), @release_staff) is some(proof) {
    return auth.by_proof(proof, release_role)
  }

  auth.by_proof(auth.verify_token(request.bearer(), @support), support_role)
}
