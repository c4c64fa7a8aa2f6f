// The code that it takes to join, if the server was started with one.
import error
import settings
import sha256
import server/account
import server/http { Request }

// With no code, anyone may join.
pub type Invitation { code: settings.Secret? }

pub fn Invitation.from_settings() -> Invitation {
  code = settings.secret("INVITATION")

  // `settings` takes an empty variable for an unset one, which would leave joining open.
  if code is none and Env.names().has("INVITATION") {
    fail settings.invalid("INVITATION", "is empty. Give it a code, or unset it to let anyone join")
  }

  Invitation { code }
}

// Fails with 403 if there's a code, and the request's body doesn't have it.
pub fn Invitation.check(self, request: Request) {
  code = @code else return
  sent = account.text_in(request, "invitation") catch _ { fail not_invited() }

  // They're hashed so that the time doesn't tell the code's length.
  if not sha256.constant_time_eq(sha256.sha256(sent), sha256.sha256(code.expose())) {
    fail not_invited()
  }
}

fn not_invited() -> error.Error {
  error.forbidden("Joining takes the group's invitation code.", code: "not_invited")
}
