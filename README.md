# Repair kits from short sketches

An HTTP installer store that works out which of a customer's files are wrong from a short sketch,
and serves only the replacements. A sketch's size depends on how many files are wrong, and not on
how many there are. The usual one is 948 characters, and holds about 16 differences. A missing or
extra file is one difference, and an altered file is two.

## Running it

    stet build
    export RELEASE_TOKENS=rita:[REDACTED] SUPPORT_TOKENS=sam:[REDACTED]
    tmp/main

Each setting is a comma-separated list of `name:token`. The server listens on `HOST` and `PORT`
(127.0.0.1:8080), and keeps its data in the folder `DATA` (data). To ship it, build with
`stet release`. **Copy the data only while the server is stopped.** A copy that's cut short may start
without its last changes, such as an added mark.

This publishes a release, damages a copy of it and repairs that. Run it in bash, in an empty folder.

```bash
staff() { curl -s -H 'Authorization: Bearer [REDACTED]' "127.0.0.1:8080$@"; }
support() { curl -s -H 'Authorization: Bearer [REDACTED]' "127.0.0.1:8080$@"; }
# sha256sum escapes a backslash or a line break in a name, and jq undoes that.
listing() { (cd "$1" && find . -type f -exec sha256sum {} +) | jq -Rn '[inputs | ltrimstr("\\") | gsub("\\\\(?<c>.)"; {n: "\n", r: "\r"}[.c] // .c) | {path: .[68:], sha256: .[:64]}]'; }
release=/products/editor/releases/1.0

mkdir -p shipped/{bin,config}
echo program > shipped/bin/editor; echo manual > shipped/manual; echo light > shipped/config/theme
listing shipped | jq '{files: ., settings: ["config/"]}' | staff $release -X PUT --json @-
listing shipped | jq -r '.[].path' | while IFS= read -r path; do
  staff "$release/files/$(jq -rn --arg path "$path" '$path | @uri')" -g -T "shipped/$path"
done

cp -r shipped installed
echo junk > installed/bin/editor; rm installed/manual; echo dark > installed/config/theme
listing installed | jq '{files: .}' | support /sketches --json @- | jq '{sketch}' > sketch.json

support $release/kits --json @sketch.json | tee kit.json | jq
jq -r '.files[] | .url, .path' kit.json | while read -r url && IFS= read -r path; do
  support $url -f --create-dirs -o "installed/$path"
done
grep -r . installed  # the program and the manual are back, and the theme is still dark
```

## Routes

`RELEASE` stands for `/products/:product/releases/:version`. All but `GET /healthz` need a bearer
token, and those marked * need one of release staff.

| Route | What it does |
|-|-|
| `PUT RELEASE` * | Lists a new release: `{"files": [{"path", "sha256"}], "settings": [mark]}`. A mark is a file's path, or a folder's with a final `/` |
| `PUT RELEASE/files/:path` * | Uploads a listed file. The path is percent-encoded, slashes included. Send it again to mend a stored copy that's damaged or lost |
| `POST RELEASE/settings` * | Adds marks that were forgotten: `{"settings": [mark]}`. It answers 204 |
| `DELETE RELEASE` * | Removes a release, with its files and kits |
| `GET RELEASE` | Shows a release. It gives kits once its `awaited_count` is 0 |
| `GET RELEASE/files`, `GET /releases` | List a page of up to `?limit=` items. Pass a reply's `next` as `?from=` |
| `POST /sketches` | Builds an example sketch from `{"files": [{"path", "sha256"}], "cells": 32}` |
| `POST RELEASE/kits` | Answers `{"sketch": text}` with a kit (201), or with 422 and `{"error": "sketch_too_small", "cells": 96}`, the size to send next |
| `POST /products/:product/kits` | The same, but finds the machine's version. Add `"to": version` to upgrade it, or to settle a doubt |
| `GET /kits/:id` | Shows a kit again, until its `expires_at` |
| `GET /kits/:id/files/:number` | Downloads one of a kit's files |
| `DELETE /kits/:id` | Removes a kit, and frees its share of your quota at once. A download that has begun may finish. Anyone but the caller who asked for the kit gets 403, even release staff |

A kit's `files` each have a `path`, a `fault` (`missing` or `altered`), a `sha256`, a `size` and a
`url`. It also reports `settings_left_out`, the settings files that differ, and `extra_path_ids`, the
path ids in hex of files that the release doesn't have. An error is `{"error": code, "message": text}`.

If a kit's reply may get lost, send the sketch with an `idempotency-key` header, and repeat it. A
repeat is judged again, and then gets the first kit while that exists, or else a new one. Another
request under that key gets 409 `key_reused`.

Windows may take `é:/x` or `a/C:/x` to be on another drive. So a release's listing gets 400 if any
part of a path has `:` as its second character. **Releases that were stored before that check was
added haven't been through it,** and their kits can still have such paths.

Windows and macOS may take `Config/a` or `config./a` for `config/a`. So with the mark `config/`, a
listing that has one of those gets 400 `settings_look_alike`. Rename the file, or mark it too. That
check ignores case, Unicode form, and dots and spaces at the end of a name. It doesn't know Windows'
short names (`CONFIG~1`), stream names (with a `:`) or device names (`NUL`). Those are accepted and
come in kits, and the first two can reach a customer's settings. Other look-alike spellings may pass
the check too, such as `STRASSE` for `straße`. Releases that were stored before the check was added
haven't been through it.

## Adding a forgotten mark

    staff $release/settings --json '{"settings": ["config/"]}'

The files that the marks cover become settings, whether or not the release is all uploaded. A mark
can't be taken off, and the request can be repeated. **Any saved kit that has one of those files is
removed,** so that it can't overwrite a customer's copy. Send its sketch again for a new one.

As in a listing, a mark that covers no file gets 400 `unused_mark`, and one that leaves a look-alike
unmarked gets 400 `settings_look_alike`. Then none of the request's marks is added. The message's
`files[N]` counts from 0 in the order of `GET RELEASE/files`.

Marking 50,000 files took up to 3 s, with the longest and deepest paths.

## Finding the version

`POST /products/:product/kits` compares a sketch with all of the product's releases, even those that
are only listed. The sketch only has to decode against one of them, so the usual size also does for
an upgrade that changes every file.

Each release gets two counts. `wrong` is its files that are missing or altered, and `extra` is the
machine's files at paths that it doesn't list. Both skip every path that's a settings file in any of
the releases. A release *beats* another if neither of its counts is larger, and one is smaller.
`likely` lists those that no other beats, as `{"version", "wrong", "extra"}`, in byte order of
version. **This judges by files alone, so a half-finished update may be taken for either version.**

The kit is for `to`, or else for the one likely release, and only that release's marks decide what's
left out. It also has `likely`, and `extra_paths`, the paths of those of its extra files that another
release lists. It doesn't say to delete them.

| Refusal | When |
|-|-|
| 404 | The product has no releases, or `to` isn't one |
| 409 `release_incomplete` | `to` isn't all uploaded. Or there's no `to`, and the one likely release isn't, and then the reply has `likely` |
| 409 `product_too_large` | The product's releases list over 10,000,000 files between them |
| 422 `sketch_too_small` | The sketch decodes against no release. `cells` is the smallest size that any asks for |
| 409 `which_version` | There's no `to`, and the reply's `likely` has several releases |

On four cores, 200 releases of 5,000 files took 0.3 s, or up to 3 s with the longest paths and the
largest sketch. 10,000,000 files took about 3 s and 400 MB. There are two more limits, and no release
is skipped to meet any of them. A release's own route has none of the three.
- A comparison gets 503 after 30 s. With the largest sketch, 2,000 releases took 16 s.
- A kit whose `extra_paths` are over 64 MiB gets 413. Those of any one release are less.

## Making a sketch

An agent sums every file below the product's folder, settings included. test/agent.py is one.
Numbers are unsigned and big-endian.

1. Choose a number of cells `n`, a multiple of 4 from 16 to 200,000. Each cell has four sums, which
   start at 0 and wrap: a count (2 bytes), path ids (8), content ids (8) and checksums (4).
2. A file's *path id* is the first 8 bytes of the SHA-256 of its relative path, in UTF-8 with `/`
   between its parts. Its *content id* is the first 8 bytes of the SHA-256 of its contents.
3. Take the SHA-256 of those 16 bytes. Its first five 4-byte numbers are the file's *checksum*, and
   `draw[0]` to `draw[3]`.
4. For each `g` from 0 to 3, add 1, the two ids and the checksum to cell `draw[g] % (n / 4) * 4 + g`.
5. The text is `rk1.` and then, in unpadded URL-safe base64, the cells followed by their CRC-32 (as
   in gzip). Whitespace is ignored, so it can be wrapped.

## What's proved, and what's only tested

The proofs take the store and the server library to work as documented. Three gaps apply throughout:
- **Replies.** It's only tested that a good request is accepted, that a 201 or a 204 means that the
  change was saved, and which refusal a bad request gets and what that says.
- **Repeats.** A release's `PUT` or `DELETE` that's repeated under an `idempotency-key` gets its first
  reply, whatever has happened since, and the proofs don't cover that. It's only tested that a
  repeated sketch gets its own first kit.
- **Bytes.** Reading and writing JSON, hex and a sketch's text are only tested. So are hashing files,
  sending them, and noticing that a stored copy is damaged or lost.

**Working out a repair.** Proved for every sketch and every release:
- A repair is only worked out from differences that account for the whole sketch: the release's
  fingerprints, changed by them, give exactly the cells that were sent. A sketch that doesn't decode
  gets a larger size, unless it's already the largest.
- A sketch that decodes is called impossible exactly if its differences contradict the release or
  each other, as two files at one path do.
- The repair has every file that those differences show to be missing or altered, once, and labeled
  as which. It has no other file and no settings. The settings that differ and the extra files' path
  ids are reported just as exactly.
- If the differences are the machine's true ones, and no two of its paths have the same id, the
  sketch does get a repair, with just the files that the machine lacks, less its settings.

That a sketch with enough room does decode, and to the true differences, is only tested, against a
plain look at both sets of files. It rests on 64-bit hashes not colliding, so it finds damage, and is
no defense against someone who forges a file or a sketch.

**Finding the version.** Proved for every sketch and every product:
- The sketch is compared with every release that the product has, each with one fingerprint for each
  of its stored files and no others.
- A kit only comes from a sketch that decodes completely against one of them, and the machine's
  files are taken to be that release's, changed by the differences.
- The kit has exactly the files of its release that this machine lacks, less that release's settings.
- The comparison calls for a larger sketch only if this one decodes against no release, and for no
  more cells than any release would. That the reply passes this on is only tested.
- A kit's `likely` has the releases that no other beats, each with its `wrong` and `extra` counts.
  The kit is for `to`, or else for a release that beats every other.

That the kit's own differences account for the whole sketch is checked on every call. These are only
tested, against a plain look at all of the files: `extra_paths`, the order of `likely`, and the
`likely` in a refusal.

**From the request to the download.** Proved of the routes that do these things today:
- A new release's files are stored with the paths and hashes that were sent, and flagged as settings
  exactly if a mark covers them.
- The check for `unused_mark` fails exactly if one of the marks covers no file. That a listing or
  an added mark is then refused is only tested.
- A new release isn't stored if it leaves a file unmarked that a look-alike of one of its marks would
  cover. Which spellings look alike is only tested, and the check misses some (see Routes).
- Once an upload has arrived, it's taken exactly if it has its file's listed hash, and then it's that
  file's stored copy.
- A sketch is compared with all the files that its release had when it arrived, and no others.
- Any size that's asked for is larger than the sketch that was sent.
- The saved kit is the whole of the repair that was worked out. Quota and disk permitting, it's saved
  exactly if the release wasn't removed or replaced meanwhile, is all uploaded, and has the kit's files
  as they were. This assumes that the store never gives two releases the same internal id.
- A sketch that gets 201, repeated or not, gets a kit that was found in the store during that request.
- A kit is shown with all of its saved repair and no more. Each file's link has its number in the
  kit, and a download by that number is of that file's stored upload. No other number finds one.
- `DELETE /kits/:id` removes the kit exactly if the caller asked for it, and changes no other kit and
  no release.
- Removing a release takes its files and kits, and nobody else's.
- Only a token in release staff's list is given their role.

**Adding marks.** Proved for every release and every list of marks:
- The marks that were sent are judged against all of the release's stored files. Once they're saved,
  its settings are exactly the files that were settings before, and those that a mark covers.
- They aren't saved if that would leave a file unmarked that a look-alike of one of them would cover.
- Like a kit, they're saved only if the release wasn't removed or replaced meanwhile.
- No path, hash, upload or other release changes. Just the release's kits that have a newly marked
  file are removed.

That a refused request adds none of its marks is only tested.

**What's stored.** Proved for every route and job, including later ones, and checked on every change:
- Only release staff add, change or remove a release.
- While a release exists, its listed paths and hashes never change, a file never stops being
  settings, and an uploaded file never goes back to being awaited. An upload, whether it's the first
  or replaces another, is saved only if its SHA-256 is the listed one.
- A newly stored path can't lead out of the product's folder by `..`, a root, a backslash, a zero
  byte or a drive in any of its parts. That leaves out links on the customer's machine, Windows'
  device names, and drives in older releases (see Routes).
- A kit comes from a release that's all uploaded, has only that release's files and none of its
  settings, is never edited, and is removed with its release. Its `likely` and `extra_paths` are
  saved and removed with it, and never edited either.

It's also proved that a saved kit stays safe, in a store that began empty. Whatever changes follow,
each of its files has a path that passed the rule above, isn't settings, and was uploaded with the
listed hash.

**Quotas.** It's proved that no two releases share a quota for their uploads, even if one replaced the
other. That the upload route charges that quota is only tested. A caller's quota of kits isn't
proved, but is checked on every change.

**Also only tested:** the whole server, against a plain model; reading and verifying tokens; refusing
a listing whose paths clash; that every listed path can be uploaded; the size that's asked for being
enough; example sketches; this page's example; expiry; that an upload mends a damaged copy and frees
the old one, even under a repeated `idempotency-key`; and recovery from crashes and disk faults.
Three scripts are run by hand: slow/upload_twice.py sends all of the largest release a second time,
slow/largest_product.py tries the largest product and the largest upgrade, and slow/largest_marks.py
adds marks to the largest releases.
