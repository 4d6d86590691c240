// Finds the first kit of a sketch that's sent again under an idempotency key. The server library
// remembers a key for a day, and a kit remembers its own for as long as it exists.
import error
import json { Json }
import sha256
import server/http { Request, Response }
import ./state { KeyUse, State }

// What the server library keeps for a key. A kit may be too large for it to keep, and may be gone
// when the key is repeated.
pub data Receipt is Json { id: Text }

// This also reads the whole kit that an earlier build kept in a receipt's place.
pub fn Receipt.of(saved: Response) -> Receipt {
  body = saved.bytes()?.utf8() else panic("a saved reply is text")
  json.try_decode<Receipt>(body) else panic("a saved reply has a kit's id")
}

pub fn key_use_of(request: Request, body: http.Body) -> KeyUse? {
  // A key that can't be read is left for `database.write` to refuse.
  key = try (request.header("idempotency-key") catch _ { none })
  var sent = sha256.Sha256.new()
  sent.add("{request.target()} ")
  KeyUse { key: sha256.sha256(key), request: sent.digest_with(body.bytes) }
}

// The id of the caller's kit that has this key. Fails with 409 if that was for another request.
pub fn first_kit(state: State, caller: Str, key_use: KeyUse?) -> Text? {
  claim if succeeds and result is some(id) {
    state.kits.row(id) is some(kit) and kit.requested_by == caller and kit.key_use == key_use
  }

  ids = state.kits.all_with_key(it => it.key, (caller, (try key_use).key)).keys()
  id = try ids.first()
  if state.kits.read(id, kit => kit.key_use == key_use) != some(true) {
    fail error.conflict("that idempotency key was used for another request", code: "key_reused")
  }

  id
}
