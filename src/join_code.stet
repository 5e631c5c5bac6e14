// The code with which whoever runs the service may close sign-up.
import error
import settings
import sha256
import server/account
import server/http { Request }
import server/members
import server/rate

// Sign-up is open if there's no secret.
pub type JoinCode { secret: settings.Secret? }

pub fn JoinCode.from_settings() -> JoinCode {
  // settings.secret takes an empty value as none, so a slip in a script would leave sign-up open.
  given = Env.get("JOIN_CODE") else return JoinCode { secret: none }
  if given.char_count() < 12 {
    fail settings.invalid("JOIN_CODE", "must have at least 12 characters")
  }

  JoinCode { secret: settings.Secret.of(given) }
}

// A wrong code never gets as far as server/members, so its limit on sign-ups is applied here too.
const hourly_sign_ups = members.Options {}.max_hourly_sign_ups_per_ip
const sign_ups = rate.Rate { name: "sign_ups", n: hourly_sign_ups, per: 1h, burst: hourly_sign_ups }

// Fails unless this request may sign up.
pub fn JoinCode.admit(self, request: Request) {
  claim if @secret is some(secret) {
    fails
      or any code_in(_) returned sent { sent is some(code) and code.bytes == secret.expose().bytes }
  } else {
    succeeds
  }

  secret = @secret else return

  // The right code is limited too, or a guesser could still tell it from the rest.
  rate.enforce(sign_ups, "{request.source()}")
  if code_in(request) is some(code) and sha256.constant_time_eq(code, secret.expose()) { return }
  fail error.forbidden("the join code is missing or wrong")
}

// A code that isn't text is as wrong as any other.
fn code_in(request: Request) -> Text? {
  account.text_if_sent(request, "code") catch error.Error { status: 400, .. } { none }
}
