// Who the callers are. Maintainers' tokens come from a setting, and mirrors' keys from the store.
import codec
import error
import server/auth
import server/config
import server/http
import ./state { database }

pub const maintainer_role = 1
const mirror_role = 0

// A reply stays in memory until it's read, so without a limit one mirror could use it all up. A
// mirror needs one call at a time, and the rest allow for connections that have been lost.
pub const max_open_calls = 4

// A maintainer may have this many times more.
const maintainer_share = 1_000

// Mirrors and maintainers share one set of ids.
const mirror_prefix = "mirror:"

pub type Maintainer = http.Staff<Text>

// The mirror that a caller speaks for. A maintainer speaks for none.
pub fn mirror_name(caller_id: Str, role: Int) -> Text {
  if role != mirror_role { fail error.forbidden("Only a mirror can check in.") }
  caller_id.strip_prefix(mirror_prefix) else panic("sign_in gives each mirror's id that prefix")
}

pub fn mirror_id(name: Str) -> Text { "{mirror_prefix}{name}" }

pub fn sign_in(maintainers: config.Tokens, request: http.SignInRequest) -> auth.SignIn<Text> {
  if auth.verify_token(request.bearer(), maintainers) is some(proof) {
    return auth.by_proof(proof, maintainer_role).with_tenant_size(_ => maintainer_share)
  }

  auth.by_hash(request.bearer(), hash => {
    (name, _) =
      database.state().mirrors.find(it => it.key_hash, codec.hex(hash)) else return :unknown
    :found(mirror_id(name), mirror_role)
  })
}
