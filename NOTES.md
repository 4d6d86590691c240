# Notes

This page has the rules that must always hold, and then the others that neither SPEC.md nor
README.md gives. README.md explains the words that they use. There are no open questions.

## Rules that must always hold
1. I never get a kit from a sketch that didn't decode completely, against the release that it was sent to, or against at least one release of the product that it was sent to. I'm asked for a larger one.
2. My kit has every file of its release that's missing or altered on my machine, less its settings, and no other. That holds even if my sketch only decoded against another release.
3. A repair never touches my settings, which are the files that the kit's release marks. Unless a release was stored before look-alikes were refused, no kit of it has a file that a look-alike of one of its marks would cover.
4. No path in a kit leads out of the product's folder, whether it's joined whole or part by part. A release that was stored before `path_names_drive` was refused may still name a drive.
5. The bytes that I download are the ones that release staff listed, and a release doesn't change under my kit. An upload that's answered 204 leaves its file ready to download. That file is only ever replaced by bytes with the listed hash, and never goes back to being awaited.
6. I never get a kit from a release that's only partly uploaded.
7. Unless I name a version, I only get a kit for a release that beats every other release that the product had when my sketch arrived. None is ever skipped.
8. A sketch that gets 201, repeated or not, gets a kit that existed at some moment during that request.
9. Removing my kit changes no other kit and no release, and nobody else can remove it by `DELETE /kits/:id`.
10. Only release staff can add, change or remove a release.
11. After my added marks get 204, the release's settings are exactly the files that were settings before, and those that my marks cover. A refused request adds none of them. Marks never change a path, a hash, an upload or another release, and a file never stops being settings.

## Other rules

### Callers
- Every token can see every release, and any kit whose id it has. The server doesn't start if release staff and support share a name or a token.

### Names and paths
- A product's name or a version has 1 to 100 letters, digits and `.-_+`, and doesn't begin with a dot. Any other gets 404.
- In any listing, a path has up to 1,024 bytes, and no backslash or ASCII control character, and its second byte isn't `:`. No part of it is empty, or only dots and spaces. Any other gets 400 `bad_request`. A path that's listed twice, or as both a file and a folder, gets 400 `path_clash`.
- A release's listing is refused for two more kinds of path, and the message names the first such file. It gets 400 `path_not_uploadable` if `.` or `..` stands alone beside a `;`, as in `..;x`, or if the path is just U+FFFD. It gets 400 `path_names_drive` if any part has `:` as its second code point.
- Paths and marks are compared byte for byte, except in the check for look-alikes. So an agent has to use the release's case and Unicode form, and a release can have both `README` and `readme`.
- Only a file's path and bytes count. Permissions, links and empty folders aren't recorded.

### Releases
- A release has at least one file, and has to give `settings`, even if that's empty.
- A listing with several faults gets the first of `bad_request`, `no_files`, `path_clash`, `path_not_uploadable`, `unused_mark`, `path_names_drive`, `release_exists` and `settings_look_alike`. Its idempotency key is looked at just before `path_names_drive`. Added marks also get `unused_mark` before `settings_look_alike`.
- A release can't be edited, except by adding marks. To correct anything else, remove it and create it again. An upload that's under way across that gets 503, and marks get 404. Both have to be sent again.

### Marks
- `settings_look_alike` is for a file that wouldn't be settings, though a look-alike of a mark in the request would cover it. The message names the first such file, and the first mark that it resembles. Added marks are checked however old the release is, and even if they only cover files that are settings already. To compare case, each part is decomposed and then given Unicode's simple case folding.
- Once one of a kit's files is marked, the kit and its links get 404, though a download that has begun may finish. If the kit is still being worked out, its sketch gets 409 `settings_changed`, and has to be sent again.

### Uploads and downloads
- Bytes that don't have the listed hash get 422. Neither they nor an upload that's cut short disturb the stored copy.
- A download whose stored copy is damaged or lost gets 503, or is cut off. Uploading the file again mends the links of existing kits, and takes no more of the release's room. A download that's under way meanwhile may fail, and then works when it's tried again.
- An upload waits while more than four of its release's replaced copies are still to be deleted, and gets 503 after 20 s. The log names any that can't be.

### Sketches
- A sketch doesn't name its release, so it can be submitted to any.
- A sketch that was copied wrongly gets 400, and not a request for a larger one.
- A sketch gets 422 `impossible_sketch` if it decodes, but only to something that no folder could hold, such as two files at one path. On a product's route, one release that gives a possible folder is enough.
- The size that's asked for is at least double the last, up to the largest, and more if the sketch shows many differences. It's an estimate, so now and then it takes another try. The largest has room for a release of the largest size in which every file is altered. If that doesn't decode, the answer is 422 `too_many_differences`.

### Kits
- A missing settings file is reported, and not restored.
- A kit never says to delete an extra file, even if it's in a replacement's way, as a file `lib` is for `lib/a`.
- The customer's own files in a settings folder are extras, since no release lists them. So a large cache there takes a large sketch, and counts as `extra` for every release.
- A path that only another release marks is still replaced if the kit's release lists it, and is otherwise in `extra_paths`, though no count has it.
- A `to` of null is the same as none, but an empty one gets 404.

### Idempotency keys
- A key is its caller's own, and lasts at least a day. A sketch's key lasts as long as its first kit too, and is forgotten within a day of that kit being gone. The next sketch under it is then a first one. After a key's first day, only another sketch is sure to get `key_reused`.
- A repeated sketch is refused if the releases now rule it out. Otherwise it gets its first kit and uses no more quota, even if another release has become the likely one. Once that kit is gone, for any reason, each repeat gets a new one, from the releases as they are now.
- A kit's repeated `DELETE` gets its first 204, and needs a key of its own. An upload, or a request to add marks, ignores its key, and is carried out every time.
- A key from a build whose kits didn't remember theirs lasts just a day, and gets 409 `already_done` if its kit was over about 1 MiB.
