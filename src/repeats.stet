// Decides which kit a sketch gets, since it may be a repeat under an idempotency key.
//
// A key is remembered in two places, and neither would do alone:
// - The server library keeps it for a day, with a `Receipt`, even if its kit is removed. That also
//   refuses the key on every other route.
// - The key's first kit keeps it for as long as that kit exists, which is up to a week.
import error
import json { Json }
import sha256
import server/http { Request, Response, SignedIn }
import server/saved_state
import ./drafts { Draft }
import ./kit_views { KitView, find_kit }
import ./state { database, KeyUse, State }

// `is_repeat` is true if the server library knew the key, and the kit is the one on its receipt.
pub data GivenKit { kit: KitView, is_repeat: Bool }

// Returns the first kit under the request's key while that exists, and otherwise saves the draft.
// A request with no key is always a first one.
pub fn give_kit(
  caller: SignedIn<Text>,
  request: Request,
  body: http.Body,
  draft: Draft,
) -> GivenKit {
  claim before State.add_kit(_, _, saved, _, _, _) { identical(saved, draft) }

  // The kit is found in the store during this call, so it can't be one that was gone before.
  claim if succeeds {
    any find_kit returned view { view == result.kit }
  }

  // A receipt names a new kit or the key's first, and the result is a receipt's kit or a new one.
  claim before Receipt.to_response(receipt) {
    any Draft.save returned id { id == receipt.id }
      or any first_kit returned found { found == some(receipt.id) }
  }

  claim if succeeds {
    any Receipt.of returned receipt { receipt.id == result.kit.id }
      or any Draft.save returned id { id == result.kit.id }
  }

  // The receipt that's read is the one that the write returned.
  claim before Receipt.of(read_back) {
    any saved_state.Database<State>.write returned saved { identical(saved, read_back) }
  }

  // If the library knows the key, it skips this change, and returns the receipt that it kept.
  key_use = key_use_of(request, body)
  saved = database.write(request, caller, (state, tx) => {
    id = first_kit(state, tx.user_id, key_use) else draft.save(edit state, edit tx, key_use)
    Receipt { id }.to_response()
  })

  // This isn't a `database.read`, which a busy server may refuse, though the kit has been saved.
  (receipt, now) = (Receipt.of(saved), database.state())
  if now.kits.has(receipt.id) {
    GivenKit { kit: find_kit(now, receipt.id), is_repeat: saved.is_repeat }
  } else {
    GivenKit { kit: replace_gone_kit(caller, draft), is_repeat: false }
  }
}

// This runs when a receipt's kit is gone. Usually the receipt is a kept one, and its kit has since
// expired or been removed, but another request may also have removed a new kit straight away.
//
// The replacement gets no key, since it isn't the key's first kit. The library's receipt goes on
// naming the one that's gone, so each repeat comes here, and two kits can't have the same key.
fn replace_gone_kit(caller: SignedIn<Text>, draft: Draft) -> KitView {
  // A request can make only one `database.write`.
  database.change(caller, (state, tx) => {
    id = draft.save(edit state, edit tx, key_use: none)
    find_kit(state, id)
  })
}

// What the server library keeps for a key, in place of the reply. A kit may be too large for it to
// keep, and may be gone when the key is repeated.
data Receipt is Json { id: Text }

fn Receipt.to_response(self) -> Response {
  claim any http.json(_, text) returned response {
    json.spells(text, self) and identical(response, result)
  }

  http.json(201, json.encode(self))
}

// This also reads the whole kit that an earlier build kept in a receipt's place.
fn Receipt.of(saved: Response) -> Receipt {
  // A receipt reads back as it was written, so a first sketch gets the kit that was just saved.
  claim every written: Receipt {
    if saved.bytes() is some(text) and json.spells(text, written) { result == written }
  }

  body = saved.bytes()?.utf8() else panic("a saved reply is text")
  json.try_decode<Receipt>(body) else panic("a saved reply has a kit's id")
}

fn key_use_of(request: Request, body: http.Body) -> KeyUse? {
  // A key that can't be read is left for `database.write` to refuse.
  key = try (request.header("idempotency-key") catch _ { none })
  var sent = sha256.Sha256.new()
  sent.add("{request.target()} ")
  KeyUse { key: sha256.sha256(key), request: sent.digest_with(body.bytes) }
}

// The id of the caller's kit that has this key. Fails with 409 if that was for another request.
fn first_kit(state: State, caller: Str, key_use: KeyUse?) -> Text? {
  claim if succeeds and result is some(id) {
    key_use is not none
      and state.kits.row(id) is some(kit)
      and kit.requested_by == caller
      and kit.key_use == key_use
  }

  ids = state.kits.all_with_key(it => it.key, (caller, (try key_use).key)).keys()
  id = try ids.first()
  if state.kits.read(id, kit => kit.key_use == key_use) != some(true) {
    fail error.conflict("that idempotency key was used for another request", code: "key_reused")
  }

  id
}
