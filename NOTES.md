# Notes

## Open questions
- How long should a sketch's idempotency key outlast its first kit? Once that kit is gone, each repeat is to get a new one, but keys can't be kept forever. For now the key is forgotten within a day, and the next sketch under it is a first one again.

## Rules that must always hold
1. I never get a kit from a sketch that didn't decode completely, against the release that it was sent to, or against at least one release of the product that it was sent to. I'm asked for a larger one.
2. My kit has every file of its release that's missing or altered on my machine, less its settings, and no other. That holds even if my sketch only decoded against another release.
3. A repair never touches my settings, which are the files that the kit's release marks. Unless a release was stored before look-alikes were refused, no kit of it has a file that a look-alike of one of its marks would cover.
4. The bytes that I download are the ones that release staff listed, however often they were uploaded, and a release doesn't change under my kit. An uploaded file is only ever replaced by bytes with the listed hash, and never goes back to being awaited.
5. I never get a kit from a release that's only partly uploaded.
6. Only release staff can add, change or remove a release.
7. No path in a kit leads out of the product's folder, whether it's joined whole or part by part. A release that was stored before `path_names_drive` was refused may still name a drive.
8. An upload that's answered 204 leaves that file ready to download.
9. Unless I name a version, I only get a kit for a release that beats every other release that the product had when my sketch arrived. None is ever skipped.
10. After my added marks get 204, the release's settings are exactly the files that were settings before, and those that my marks cover. A file never stops being settings.
11. Adding marks never changes a path, a hash or an upload, or any other release.
12. A request that's refused adds none of its marks.
13. A sketch that gets 201, repeated or not, gets a kit that existed at some moment during that request.
14. Removing my kit changes no other kit and no release, and nobody else can remove it by `DELETE /kits/:id`.

## Other rules
- A product's name or a version has 1 to 100 letters, digits and `.-_+`, and doesn't begin with a dot. Any other gets 404.
- A path has up to 1,024 bytes, and no backslash or ASCII control character, and its second byte isn't `:`. No part of it is empty, or only dots and spaces. This goes for an example's listing too.
- A release can't list a path in which any part has `:` as its second character, counting code points. It gets 400 `path_names_drive`, which names the first such file, or `bad_request` if the rule above refuses it too.
- A release can't list a path that couldn't be uploaded: one in which `.` or `..` stands alone beside a `;`, as in `..;x`, or one that's just the character U+FFFD. It gets 400 `path_not_uploadable`.
- Two paths, or two marks, look alike if they're the same apart from case (by Unicode's simple case folding), Unicode form, and dots and spaces at the end of each part. Case is folded after decomposing, as in Unicode's canonical caseless match.
- If no mark covers a listed file, but a look-alike of one would, the listing gets 400 `settings_look_alike`. The message names the first such file, and the first mark that it resembles. Any other refusal comes before that one, even 409 `release_exists`.
- Otherwise paths and marks are compared byte for byte, so an agent has to use the release's case and Unicode form, and a release can have both `README` and `readme`.
- A listing can't have a path twice, or as both a file and a folder. A release has at least one file.
- A release has to give `settings`, even if it's empty. A mark that covers no file is refused, since it's probably mistyped.
- A release can't be edited, except by adding marks. To correct anything else, remove it and create it again. An upload that's under way across that gets 503, and marks get 404. Both have to be sent again.
- Added marks get 400 `settings_look_alike` if a look-alike of one would cover a file that still wouldn't be settings (rule 3). That holds even if they only cover files that are settings already, and however old the release is. `unused_mark` comes first.
- A saved kit with a newly marked file is removed, in the change that adds the mark, and support has to send its sketch again. That kit and its links then get 404, though a download that has begun may finish. Other kits read as before, with the `likely` that they were given.
- A sketch gets 409 `settings_changed` if one of its kit's files is marked while the kit is being worked out. It has to be sent again.
- A download whose stored copy is damaged or lost gets 503, or is cut off. Uploading the file again replaces that copy, and takes no more of the release's room. Kits read as before, and keep their links.
- Bytes that don't have the listed hash get 422. Neither they nor an upload that's cut short disturb the stored copy.
- A download that's under way during a repeated upload may fail, and then works when it's tried again.
- An upload waits while more than four of its release's replaced copies are still to be deleted, and gets 503 after 20 s. The log names any that can't be.
- An upload, or a request to add marks, ignores an `idempotency-key` header, and is carried out every time.
- Only a file's path and bytes count. Permissions, links and empty folders aren't recorded.
- A sketch that was copied wrongly gets 400, and not a request for a larger one. One that decodes to something that no folder could hold, such as two files at one path, gets 422 `impossible_sketch`.
- The size that's asked for is at least double the last, up to the largest, and more if the sketch shows many differences. It's an estimate, so now and then it takes another try.
- The largest sketch has room for a release of the largest size in which every file is altered. If it doesn't decode, the answer is 422 `too_many_differences`, with no kit.
- A kit is a list of files, each with a link that serves its bytes, and not an archive.
- An extra file is given by its path id. A kit never says to delete it, even if it's in a replacement's way, as a file `lib` is for `lib/a`. The customer's own files in a settings folder are extras too, so a large cache there takes a large sketch.
- A missing settings file is reported, and not restored.
- A sketch doesn't name its release, so it can be submitted to any.
- A path that another release marks as settings is still replaced, if the kit's release lists it and doesn't mark it. If the kit's release doesn't list it, it's in `extra_paths`, though no count has it.
- The counts skip only settings files that some release lists. A customer's own file in a settings folder is `extra` for every release.
- Releases with the same counts don't beat each other, so they're both likely or neither is.
- A `to` of null is the same as none. Any text that isn't one of the product's versions gets 404, even an empty one.
- A product's sketch gets `impossible_sketch` if it decodes against some release, but against none to something that a folder could hold.
- A sketch that's repeated under an `idempotency-key` is judged again. It's refused if the releases now rule it out, and otherwise gets its first kit, whatever its size, and uses no more quota. That holds even if another release has become the likely one. Once that kit is gone, for any reason, each repeat gets a new one, from the releases as they are now.
- A sketch's key is its caller's own, and is remembered for as long as its first kit exists, and for at least a day. Another request under it gets 409 `key_reused`, though after the first day only sketches are sure to.
- A key that was used on a build before kits remembered theirs lasts a day, and gets 409 `already_done` if its kit was over about 1 MiB, since that build didn't keep the kit's id.
- Every token can see every release, and any kit whose id it has. The server doesn't start if release staff and support share a name or a token.
- A kit is removed after 7 days. A caller's kits can have 1,000,000 lines between them, where a kit counts as 100, and each file that it reports as one, as does each entry of `likely` and `extra_paths`. Past that, a new kit gets 409, until the caller removes some or they expire.
- A kit's `DELETE` that's repeated under an `idempotency-key` gets its first 204, as a release's does, and needs a key of its own.
- A release or a listing has at most 50,000 files, a file 4 GiB, and a release 256 GiB. A listing's JSON, with its marks and escapes, has at most 64 MiB, or gets 413.
