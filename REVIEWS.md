# Reviews

## 2027-01-09, at b1c8a7b

All of this was seen on the built server. One bug was found.

### Bug: a large kit isn't given again to a sketch that's repeated under an idempotency key
- **Input.** Releases 1 and 2 of `ed` each have 5,000 files,
  `resources/app/node_modules/packageN/lib/index.js` for N from 0 to 4999, and each file holds its
  release's number. Neither has marks, and release 2 is uploaded. Send `POST /products/ed/kits` with
  `idempotency-key: up`, release 1's sketch in 32 cells and `"to": "2"`. It gets 201, with 1,118,007
  bytes. Send the same request again, as an agent would that had lost the reply. Then mark one of
  those files in release 2, and send it a third time.
- **The right answer.** The first kit again, and after the mark a new kit without that file. NOTES.md
  says that a repeat "gets the first kit", and that "if the first kit has a file that's now settings,
  each repeat gets a new kit instead". It gives no limit, and this is a tenth of the largest release.
- **What it did.** Both repeats got 409 `already_done`, which says "Fetch the current state instead".
  The agent can't, since that reply has no kit id and no route lists kits. After the mark, the first
  kit is gone too. A new key does get a kit, but an unreachable one still uses the caller's quota.
- A release's own route does the same. With paths like `lib/moduleN.so`, a kit of 5,500 files
  (1,042,946 bytes) was given again, and one of 5,600 (1,061,946 bytes) wasn't.

### For the owner to decide
README.md or NOTES.md allows each of these, but they could hurt a user.
1. **A repeat can get a kit that no longer exists, and is wrong.** A sound machine sends its sketch
   under a key, and gets an empty kit. The release is removed, and published again with other bytes
   in every file. The repeat gets 201 and the same empty kit, whose id now gets 404. If the first kit
   had files, its links get 404. Likewise, a release's `PUT` that's repeated under its key after a
   removal gets 201 and lists nothing, and a repeated `DELETE` gets 204 and leaves the new release.
2. **Damage can bring a downgrade, with no question asked.** Release 1 has `app` and `doc`, and
   release 2 changes `app` and adds `lib`. A machine with release 2 loses `lib` and has junk in `app`.
   With no `to`, it gets 201 and release 1's `app`. So does an empty folder, or one that shares no
   path with the product.
3. **Some spellings of a settings path still come in kits.** With the marks `config/` and `straße/`, a
   kit had `CONFIG~1/user.ini`, `config::$INDEX_ALLOCATION/user.ini`, `STRASSE/a`, and `config/user.ini`
   with U+200C inside `config`. It also had `NUL`. README.md doesn't name the third or the fourth
   kind. No Windows or macOS disk was at hand to try them on.
4. **A mark in an older release doesn't protect an upgrade.** If release 1 marks `prefs` and release 2
   forgets to, the kit replaces the customer's `prefs` with no warning. If release 2 drops the file,
   it's in `extra_paths`, with nothing to tell it from a leftover that's safe to delete.
5. **Upgrades can lock a caller out for a week.** About 195 kits of 5,000 files fill a caller's quota,
   and then even an empty kit gets 409. The caller has no way to remove a kit that it has finished with.
6. **A mark that changes nothing can be refused,** though the ticket says that it's fine. A release has
   `config/a`, which is marked, and `Config/b`. Adding `config/` gets 400 `settings_look_alike`.
7. **The customer's own files can get in the way.** A sound machine with 2,000 of them in a marked
   folder was asked for 4,412 cells (129,000 characters). And a machine with a file `lib` gets a kit
   with `lib/a`, which can't be written, and only a path id to show why.

### Tried, and found sound
- 1,200 random products, with added marks and 6,600 sketches, against a separate model of the kits,
  `likely`, the extras, the downloads and which kits a mark removes.
- 10,000 odd paths, each listed, uploaded, put in a kit, downloaded and marked. Odd marks, versions
  and content types, and paging through the longest paths.
- No token, a wrong one and support's on the routes that need one. README.md's example.
- Marks racing with sketches and their repeats on both routes, with 25 kills and restarts.
- Stored copies of up to 600 MiB that were damaged, and downloads of them that were resumed. Copies
  that were cut short, lengthened or lost, and their whole folder removed. No wrong byte was served
  as a whole file.
- A file of 4 GiB. 50,000 paths of about 1,024 bytes in six shapes and scripts, each request under 5 s.
  A mark that removed 297,000 kits, in 2 s. 100 sketches at once for 200 releases of 5,000 files.
- 32 cells held 16 differences in 191 of 200 tries. With up to 3,000, three sketches were always enough.

## 2027-01-09, a second look, at 5442431

No new bug was found. The code is as it was, so the bug above is still open, as are the seven points.
All of this was seen on the built server, except expiry, which needs the simulated clock.

### For the owner to decide
8. **Two kinds of path can lead out of the product's folder on Windows** (rule 7). A release listed
   `é:/x` and `a/C:/Windows/x`, and a kit had both. By Python's `ntpath.join`, an agent in `D:\ed` would
   write the first to a drive `é:`. If it joins a path part by part, it would write the second to
   `C:Windows\x`. README.md allows names with a `:`, but also calls it proved that no path leads out
   by a drive letter. Only release staff can list such a path, and no Windows disk was at hand.
9. **README.md's `listing` skips the top folder's hidden files.** I ran its example with a file
   `shipped/.launcher`, and put junk in the installed copy. The kit didn't mention it, and it stayed
   junk. The example has no such file, but staff may well copy that line for a real release.
10. **A journal that's cut short after a crash can take a mark off.** I published 200 files, added a
    mark, killed the server and cut `data/state.*`'s live file in half, as a bad copy might. It started,
    with 123 uploads and the mark gone, and logged only that it dropped 20 bytes. Losing just the last
    60 bytes undid the mark alone. After a clean stop, it refuses to start on such a file. README.md
    says nothing of how to copy or back up the data.
11. **A kit outlives its `expires_at` while the disk is full.** A day after it, the kit still got 200.
    It was gone within two minutes of the disk having room.
12. **One more spelling passes the look-alike check:** `xI/a` beside the mark `xı/`, with a dotless i,
    whose upper case is `I`. It's like point 3.

### Tried, and found sound
- Data that was written by four earlier builds, from e116402 on: its kits, downloads, repeats under a
  key, new uploads, marks and removals. No stored copy was left behind.
- The product of 10,000,000 files took 3 s, or 6 s with nearly all of them marked, and 10 s to restart.
  16 sketches at once all got kits. Of 48, most got the documented 503. 50,000 small releases took 2 s.
- A mark against 9,120 kits of 5,000 files took 2 s. All of a kit of 50,000 files downloaded in 15 s.
- Expiry across a power failure and a clock that's set back, and a full quota coming back after a week.
- Running out of memory at 256 MB and 1 GB, writes that fail, a changed or missing journal, a second
  server on the same data, and stored copies that were swapped or replaced by links.
- 600 stalled downloads, 600 stalled bodies, 200 uploaders during a large removal, 64 copies of one keyed
  sketch, 32 at a time, and 101,000 uploads under keys.
- Odd JSON, bodies of 60 MB, ranges, chunked and encoded uploads, and odd token settings. A cursor that's
  mistyped, or is another list's, silently gives the first page.
- 15,515 pairs of characters that differ by case or Unicode form, of which only point 12's passed.
- Among 200 releases, with up to 300 files damaged, a second sketch was enough in 56 of 60 tries, and a
  third in the rest.
