# Repair kits from short sketches

An HTTP installer store that works out which of a customer's files are wrong from a short sketch,
and serves only the replacements. A sketch's size depends on how many files are wrong, and not on
how many there are. The usual one is 948 characters, and holds about 16 differences. A missing or
extra file is one difference, and an altered file is two.

## Running it

    stet build
    export RELEASE_TOKENS=rita:[REDACTED] SUPPORT_TOKENS=sam:[REDACTED]
    tmp/main

Each setting is a comma-separated list of `name:token`. The server listens on `HOST` and `PORT`
(127.0.0.1:8080), and keeps its data in the folder `DATA` (data). To ship it, build with
`stet release`.

This publishes a release, damages a copy of it and repairs that. Run it in bash, in an empty folder.

```bash
staff() { curl -s -H 'Authorization: Bearer [REDACTED]' "127.0.0.1:8080$@"; }
support() { curl -s -H 'Authorization: Bearer [REDACTED]' "127.0.0.1:8080$@"; }
listing() { (cd "$1" && find * -type f -exec sha256sum {} +) | jq -Rn '[inputs | {path: .[66:], sha256: .[:64]}]'; }
release=/products/editor/releases/1.0

mkdir -p shipped/{bin,config}
echo program > shipped/bin/editor; echo manual > shipped/manual; echo light > shipped/config/theme
listing shipped | jq '{files: ., settings: ["config/"]}' | staff $release -X PUT --json @-
for path in bin/editor manual config/theme; do
  staff $release/files/$(jq -rn --arg path $path '$path | @uri') -T shipped/$path
done

cp -r shipped installed
echo junk > installed/bin/editor; rm installed/manual; echo dark > installed/config/theme
listing installed | jq '{files: .}' | support /sketches --json @- | jq '{sketch}' > sketch.json

support $release/kits --json @sketch.json | tee kit.json | jq
jq -r '.files[] | "\(.url) \(.path)"' kit.json | while read -r url path; do
  support $url -f --create-dirs -o "installed/$path"
done
grep -r . installed  # the program and the manual are back, and the theme is still dark
```

## Routes

`RELEASE` stands for `/products/:product/releases/:version`. All but `GET /healthz` need a bearer
token, and those marked * need one of release staff.

| Route | What it does |
|-|-|
| `PUT RELEASE` * | Lists a new release: `{"files": [{"path", "sha256"}], "settings": [mark]}`. A mark is a file's path, or a folder's with a final `/` |
| `PUT RELEASE/files/:path` * | Uploads a listed file. The path is percent-encoded, slashes included |
| `DELETE RELEASE` * | Removes a release, with its files and kits |
| `GET RELEASE` | Shows a release. It gives kits once its `awaited_count` is 0 |
| `GET RELEASE/files`, `GET /releases` | List a page of up to `?limit=` items. Pass a reply's `next` as `?from=` |
| `POST /sketches` | Builds an example sketch from `{"files": [{"path", "sha256"}], "cells": 32}` |
| `POST RELEASE/kits` | Answers `{"sketch": text}` with a kit (201), or with 422 and `{"error": "sketch_too_small", "cells": 96}`, the size to send next |
| `GET /kits/:id` | Shows a kit again, until its `expires_at` |
| `GET /kits/:id/files/:number` | Downloads one of a kit's files |

A kit's `files` each have a `path`, a `fault` (`missing` or `altered`), a `sha256`, a `size` and a
`url`. It also reports `settings_left_out`, the settings files that differ, and `extra_path_ids`, the
path ids in hex of files that the release doesn't have. An error is `{"error": code, "message": text}`.

## Making a sketch

An agent sums every file below the product's folder, settings included. test/repair.py has one.
Numbers are unsigned and big-endian.

1. Choose a number of cells `n`, a multiple of 4 from 16 to 200,000. Each cell has four sums, which
   start at 0 and wrap: a count (2 bytes), path ids (8), content ids (8) and checksums (4).
2. A file's *path id* is the first 8 bytes of the SHA-256 of its relative path, in UTF-8 with `/`
   between its parts. Its *content id* is the first 8 bytes of the SHA-256 of its contents.
3. Take the SHA-256 of those 16 bytes. Its first five 4-byte numbers are the file's *checksum*, and
   `draw[0]` to `draw[3]`.
4. For each `g` from 0 to 3, add 1, the two ids and the checksum to cell `draw[g] % (n / 4) * 4 + g`.
5. The text is `rk1.` and then, in unpadded URL-safe base64, the cells followed by their CRC-32 (as
   in gzip). Whitespace is ignored, so it can be wrapped.

## What's proved, and what's only tested

Proved, for every sketch and every set of fingerprints:
- A repair is only worked out from differences that account for the whole sketch: the release's
  fingerprints, changed by them, give exactly the cells that were sent. A sketch that doesn't
  decode is answered with a larger size, unless it's already the largest.
- The repair has every release file that those differences show to be missing or altered, each
  labeled as which. It has no other file, and none that's flagged as settings.

Proved for every route, assuming that the store works as documented, and checked on every change too:
- While a release exists, its listed paths, hashes and settings flags never change, and an uploaded
  file is never replaced. An upload is saved only if its SHA-256 is the listed one.

Only checked on every change: that only release staff change releases, that a kit's release is all
uploaded, that a saved kit has no settings file, and that a release's files and kits go with it.

Only tested: hashing files into fingerprints, the sketch's text, which files a mark covers, refusing
paths that lead out of the folder, the reports of settings and extras, sign-in, turning a repair into
a reply and downloads, and recovery from crashes and disk faults. So is that a sketch with enough
room does decode, and that what's decoded is the machine's true difference, which tests compare with
a plain look at both sets of files. That rests on 64-bit hashes not colliding, so it finds damage,
and is no defense against someone who forges a file or a sketch.
