# Notes

## Open questions
- **Should a kit be one archive?** The spec doesn't give it a form. Here it's a list of files, each with a link that serves its bytes.
- **How should an extra file be named?** A sketch is too small to hold paths, and the release has never seen this one. So a kit gives the hash of its path, which the agent can match. A kit never says to delete it, since it may be the customer's own.
- **What if the largest sketch doesn't decode?** There's no larger one to ask for, so the answer is `too_many_differences`, with no kit. The largest has room for a release of the largest size in which every file is altered.
- **Should a missing settings file be restored?** The spec leaves out "any path marked as customer settings", so it isn't. The kit reports it.

## Rules that must always hold
1. I never get a kit from a sketch that didn't decode completely. I'm asked for a larger one.
2. My kit has every file that's missing or altered on my machine, and no other.
3. A repair never touches my settings.
4. The bytes that I download are the ones that release staff listed, and a release doesn't change under my kit.
5. I never get a kit from a release that's only partly uploaded.
6. Only release staff can add, change or remove a release.
7. No path in a kit leads out of the product's folder.
