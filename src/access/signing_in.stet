// Whose token a request carries.
part of access

// In order of rank, since the library knows a role by its number.
pub type Role = guardian | staff | leader | admin
pub Role is Json, Row

// The first migration adds this administrator, whose token is a setting.
pub const first_admin_id = AccountId(1)

// Whoever sent a request. Every token but the first administrator's is stored, as its hash.
pub type Bearer { id: AccountId, token_hash: [u8; 32]? }

type SignedIn = http.SignedIn<Bearer>

data TokenOwner is Row { id: AccountId, role: Role }

pub fn sign_in(request: http.SignInRequest, admin_token: keys.Key) -> auth.SignIn<Bearer> {
  proof = auth.verify_key("ADMIN_TOKEN", request.bearer(), admin_token) catch e {
    return auth.key_unavailable(e)
  }

  if proof is not none {
    first_admin = Bearer { id: first_admin_id, token_hash: none }
    return auth.by_proof_lookup_with_id(
      proof,
      _ => :found(first_admin, Int(Role.admin)),
      bearer => "{bearer.id}",
    )
  }

  auth.by_hash_with_id(request.bearer(), find_bearer, bearer => "{bearer.id}")
}

fn find_bearer(take hash: [u8; 32]) -> auth.LookupResult<Bearer> {
  owner = Accounts.whole().find_by_token<TokenOwner>("token_hash", hash) else return :unknown
  :found(Bearer { id: owner.id, token_hash: hash }, Int(owner.role))
}

// A caller signs in as their request begins to arrive, and their token can end before it runs. So
// each `admit` begins with this, which for a change is in the change's own transaction.
fn check_token(edit tx: Tx, caller: SignedIn) {
  hash = caller.id.token_hash else return
  owner = tx.one<AccountId>("select id from {Accounts.rows()} where token_hash = {hash}")
  if owner is none {
    fail error.new(401, "That token has ended.", code: "token_ended")
  }
}
