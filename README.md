# Repair kits from short sketches

This is an HTTP service that repairs a software product on a customer's machine. Support staff can
often copy only a little text out of such a machine. From that text, the service works out which of
the product's thousands of files are wrong, and serves only their replacements.

Two kinds of people use it. *Release staff* upload each version of a product. *Support staff* ask for
repairs, with the help of an *agent*, which is a small program that runs on the customer's machine.

- A **release** is one version of a product, with all of its files. Release staff first *list* each
  file's path and SHA-256, and then upload the files.
- A **mark** is a path that release staff name as the customer's *settings*. It's either a file's
  path, or a folder's with a final `/`. A repair never overwrites the files that it covers.
- A **sketch** is a short text that an agent makes from all of a machine's files. It's a table of
  *cells*, which sum the files' fingerprints. The service subtracts the release's own table, and
  *decodes* what's left into the differences. The usual sketch has 32 cells in 948 characters, and
  holds about 16 differences, however many files there are. A missing or extra file is one
  difference, and an altered file is two. If there are too many, the service asks for a larger sketch.
- A **kit** is the answer to a sketch. It lists the files that are missing or altered, each with a
  link that downloads its replacement.

## Running it

Build the server, and start it with a token for each person:

    stet build
    export RELEASE_TOKENS=rita:[REDACTED] SUPPORT_TOKENS=sam:[REDACTED]
    tmp/main

Each of those variables is a comma-separated list of `name:token`. The server listens on `HOST` and
`PORT` (127.0.0.1:8080), and keeps its data in the folder `DATA` (data). To ship it, build with
`stet release`. **Copy the data only while the server is stopped.** A copy that's cut short may start
without its last changes, such as an added mark.

This example publishes a release, damages a copy of it and repairs that. It needs curl, jq and
sha256sum. While the server is running, paste it into bash in another terminal, in an empty folder.

```bash
# These call the server as release staff and as support.
staff() { curl -s -H 'Authorization: Bearer [REDACTED]' "127.0.0.1:8080$@"; }
support() { curl -s -H 'Authorization: Bearer [REDACTED]' "127.0.0.1:8080$@"; }

# This lists a folder's files, each with its path and its SHA-256.
# sha256sum escapes a backslash or a line break in a name, and jq undoes that.
listing() { (cd "$1" && find . -type f -exec sha256sum {} +) | jq -Rn '[inputs | ltrimstr("\\") | gsub("\\\\(?<c>.)"; {n: "\n", r: "\r"}[.c] // .c) | {path: .[68:], sha256: .[:64]}]'; }

# 1. Make a product of three files, one of which holds the customer's settings.
mkdir -p shipped/{bin,config}
echo program > shipped/bin/editor; echo manual > shipped/manual; echo light > shipped/config/theme

# 2. List those files as release 1.0, with the mark config/.
release=/products/editor/releases/1.0
listing shipped | jq '{files: ., settings: ["config/"]}' | staff $release -X PUT --json @-

# 3. Upload each file. The release gives kits once they have all arrived.
listing shipped | jq -r '.[].path' | while IFS= read -r path; do
  staff "$release/files/$(jq -rn --arg path "$path" '$path | @uri')" -g -T "shipped/$path"
done

# 4. Install a copy. Damage its program, lose its manual, and change the theme as a customer might.
cp -r shipped installed
echo junk > installed/bin/editor; rm installed/manual; echo dark > installed/config/theme

# 5. Make the copy's sketch. An agent would do that itself, but here the server builds an example.
listing installed | jq '{files: .}' | support /sketches --json @- | jq '{sketch}' > sketch.json

# 6. Send the sketch. The kit has bin/editor and manual, and only reports config/theme.
support $release/kits --json @sketch.json | tee kit.json | jq

# 7. Download each of the kit's files into its place.
jq -r '.files[] | .url, .path' kit.json | while read -r url && IFS= read -r path; do
  support $url -f --create-dirs -o "installed/$path"
done

# 8. See that the program and the manual are back, and that the theme is still dark.
grep -r . installed
```

## Routes

`RELEASE` stands for `/products/:product/releases/:version`. Every route but `GET /healthz` needs a
bearer token, and those marked * need one of release staff's.

| Route | What it does |
|-|-|
| `PUT RELEASE` * | Lists a new release: `{"files": [{"path", "sha256"}], "settings": [mark]}` |
| `PUT RELEASE/files/:path` * | Uploads a listed file. The path is percent-encoded, slashes included. Send it again to mend a stored copy that's damaged or lost |
| `POST RELEASE/settings` * | Adds marks that were forgotten: `{"settings": [mark]}`. It answers 204 |
| `DELETE RELEASE` * | Removes a release, with its files and kits |
| `GET RELEASE` | Shows a release. It gives kits once its `awaited_count` is 0 |
| `GET RELEASE/files`, `GET /releases` | List a page of up to `?limit=` items. Pass a reply's `next` as `?from=` |
| `POST /sketches` | Builds an example sketch from `{"files": [{"path", "sha256"}], "cells": 32}` |
| `POST RELEASE/kits` | Answers `{"sketch": text}` with a kit (201), or with 422 and `{"error": "sketch_too_small", "cells": 96}`, the size to send next |
| `POST /products/:product/kits` | The same, but finds the machine's version. Add `"to": version` to upgrade it, or to settle a doubt |
| `GET /kits/:id` | Shows a kit again, until its `expires_at` |
| `GET /kits/:id/files/:number` | Downloads one of a kit's files |
| `DELETE /kits/:id` | Removes a kit, and frees its share of your quota at once. A download that has begun may finish. Anyone but the caller who asked for the kit gets 403, even release staff |

A kit's `files` each have a `path`, a `fault` (`missing` or `altered`), a `sha256`, a `size` and a
`url`. Its `settings_left_out` has the settings files that differ. Its `extra_path_ids` has the path
ids, in hex, of the machine's files that the release doesn't have (see Making a sketch). An error is
`{"error": code, "message": text}`. NOTES.md has the finer rules.

### Limits

- A release or a listing has at most 50,000 files. A file has at most 4 GiB, and a release 256 GiB.
- A listing's JSON, with its marks and escapes, has at most 64 MiB, or gets 413.
- A kit is removed after 7 days.
- A caller's kits can have 1,000,000 lines between them. A kit counts as 100, and each file that it
  reports as one, as does each entry of `likely` and `extra_paths`. Past that quota, a new kit gets
  409, until the caller removes some or they expire.

### Repeating a request

If a kit's reply may get lost, send the sketch with an `idempotency-key` header, and repeat it. A
repeat is judged again, and then gets the first kit while that exists, or else a new one. Another
request under that key gets 409 `key_reused`. **A release's `PUT` or `DELETE` that's repeated under a
key gets its first reply and does nothing,** whatever has happened since.

### Paths on Windows and macOS

Windows may take `é:/x` or `a/C:/x` to be on another drive. So a release's listing gets 400 if any
part of a path has `:` as its second character.

Windows and macOS may take `Config/a` or `config./a` for `config/a`. So with the mark `config/`, a
listing that has such a *look-alike* gets 400 `settings_look_alike`. Rename the file, or mark it too.
That check ignores case, Unicode form, and dots and spaces at the end of a name. It doesn't know
Windows' short names (`CONFIG~1`), stream names (with a `:`) or device names (`NUL`). Those are
accepted and come in kits, and **the first two can reach a customer's settings.** Other look-alikes
may pass the check too, such as `STRASSE` for `straße`.

**Releases that were stored before these checks were added haven't been through them,** so their kits
can still have such paths.

## Adding a forgotten mark

Release staff can add marks to a release that they have already listed. After the example above, this
makes the manual a settings file too:

    staff $release/settings --json '{"settings": ["manual"]}'

The files that the marks cover become settings, whether or not the release is all uploaded. A mark
can't be taken off, and the request can be repeated. **Any saved kit that has one of those files is
removed,** so that it can't overwrite a customer's copy. Send its sketch again for a new one.

As in a listing, a mark that covers no file gets 400 `unused_mark`, and one that leaves a look-alike
unmarked gets 400 `settings_look_alike`. Then none of the request's marks is added. The message's
`files[N]` counts from 0 in the order of `GET RELEASE/files`.

Marking 50,000 files took up to 4 s, with the longest and deepest paths.

## Finding the version

If you don't know which version a machine has, or want to upgrade it, send its sketch to
`POST /products/:product/kits`. That compares it with all of the product's releases, even those that
are only listed. The sketch only has to decode against one of them, so the usual size also does for
an upgrade that changes every file.

Each release gets two counts. `wrong` is its files that are missing or altered, and `extra` is the
machine's files at paths that it doesn't list. Both skip every path that's a settings file in any of
the releases. A release *beats* another if neither of its counts is larger, and one is smaller.
`likely` lists those that no other beats, as `{"version", "wrong", "extra"}`, in byte order of
version. **This judges by files alone, so a damaged or half-updated machine may be taken for another
version.**

The kit is for `to`, or else for the one likely release, and only that release's marks decide what's
left out. It also has `likely`, and `extra_paths`, the paths of those of its extra files that another
release lists. It doesn't say to delete them.

| Refusal | When |
|-|-|
| 404 | The product has no releases, or `to` isn't one |
| 409 `release_incomplete` | `to` isn't all uploaded. Or there's no `to`, and the one likely release isn't, and then the reply has `likely` |
| 409 `product_too_large` | The product's releases list over 10,000,000 files between them |
| 422 `sketch_too_small` | The sketch decodes against no release. `cells` is the smallest size that any asks for |
| 409 `which_version` | There's no `to`, and the reply's `likely` has several releases |

On four cores, 200 releases of 5,000 files took 0.3 s, or up to 3 s with the longest paths and the
largest sketch. 10,000,000 files took about 3 s and 400 MB. There are two more limits, and no release
is skipped to meet any of them. A release's own route has none of the three.
- A comparison gets 503 after 30 s. With the largest sketch, 2,000 releases took 16 s.
- A kit whose `extra_paths` are over 64 MiB gets 413. Those of any one release are less.

## Making a sketch

An agent sums every file below the product's folder, settings included. test/agent.py is an example
in Python. Numbers are unsigned and big-endian.

1. Choose a number of cells `n`, a multiple of 4 from 16 to 200,000. Each cell has four sums, which
   start at 0 and wrap: a count (2 bytes), path ids (8), content ids (8) and checksums (4).
2. A file's *path id* is the first 8 bytes of the SHA-256 of its relative path, in UTF-8 with `/`
   between its parts. Its *content id* is the first 8 bytes of the SHA-256 of its contents.
3. Take the SHA-256 of those 16 bytes. Its first five 4-byte numbers are the file's *checksum*, and
   `draw[0]` to `draw[3]`.
4. For each `g` from 0 to 3, add 1, the two ids and the checksum to cell `draw[g] % (n / 4) * 4 + g`.
5. The text is `rk1.` and then, in unpadded URL-safe base64, the cells followed by their CRC-32 (as
   in gzip). Whitespace is ignored, so it can be wrapped.

## What's proved, and what's only tested

SPEC.md makes two promises. Both are proved, for every sketch and every release:

1. **A sketch that doesn't decode completely never gives a kit.** A kit comes only from differences
   that account for every cell. If a sketch doesn't decode, a larger size is chosen for it, unless
   it's already the largest.
2. **A kit has exactly the missing and altered files, less the settings,** as those differences show
   them.

It's only tested that a sketch with enough room does decode, and to the machine's true differences.
That rests on 64-bit hashes not colliding, so **a sketch finds damage, but is no defense against
forgery.** If a product's sketch decodes against a release other than the kit's, that the kit's own
differences account for it is checked on every call.

These are proved too, taking the store and the server library to work as documented:
- A first sketch's reply is the kit that was just saved for it. Any kit that's given, even to a
  repeat, existed during that request, and each of its links picks that file's stored upload.
- A product's sketch is compared with every release. Its kit is for `to`, or else for a release that
  beats every other.
- A file becomes settings exactly if a mark covers it, and then stays so. In a store that began empty,
  no saved kit has a settings file, or one that isn't uploaded.
- Only release staff change releases. Listed paths and hashes never change, and an upload is saved
  only if it has the listed hash.
- A newly listed path can't lead out of the product's folder by `..`, a root, a backslash or a drive.
  That leaves out links on the customer's machine, and Windows' device names.
- Only the caller who asked for a kit can remove it by its id, and that changes no other kit.

A caller's quota of kits isn't proved, but is checked on every change.

These are only tested:
- that a good request is accepted and saved, and which refusal a bad one gets, including the reply
  that asks for a larger sketch, and whether that size is enough;
- telling a repeat from a first request, and giving it its own first answer;
- reading and writing JSON and a sketch's text, checking tokens, and hashing and sending files;
- which spellings look alike, `extra_paths`, the order of `likely`, and example sketches;
- expiry, mending a damaged upload, and recovery from crashes and disk faults.

`stet prove --list-claims` lists all that's proved. `stet test --scripts` runs the tests, which include
this page's example and a comparison of the server with plain models. The scripts in slow/ try the
largest inputs, and are run by hand.
