// Finds out who is calling, from their token.
import keys
import server/auth
import server/http
import ./access
import ./callers { Role, admin_id }

// The admin's token is a setting. Every other is stored, as its hash.
pub fn by_token(request: http.SignInRequest, admin_token: keys.Key) -> auth.SignIn<Text> {
  proof = auth.verify_key("ADMIN_TOKEN", request.bearer(), admin_token) catch e {
    return auth.key_unavailable(e)
  }

  if proof is not none {
    return auth.by_proof_lookup(proof, _ => :found("{admin_id}", Int(Role.admin)))
  }

  manager = auth.by_hash(request.bearer(), hash => {
    id = access.manager_with_token(hash) else return :unknown
    :found("{id}", Int(Role.manager))
  })

  if manager is not :unknown { return manager }
  auth.restrict_to_routes_of_kind("holder", auth.by_hash(request.bearer(), hash => {
    id = access.hold_with_token(hash) else return :unknown
    :found("hold:{id}", 0)
  }))
}
