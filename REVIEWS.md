# Reviews

## 2027-01-08, at 9fb6db6

**No bug found.** All of this was tried on the built program:
- A separate model, written from README.md and NOTES.md, agreed with it over 40 runs of 350 drawn steps:
  requests, prefixes, give-ups, offers, releases, replies, organizations and kills. Timed transfers were
  tried by hand, and among eight callers acting at once for a minute.
- Odd names, versions, bodies, days and cursors; strangers, keys and the team on routes that aren't theirs;
  repeated idempotency keys; each of 1,000 versions sent twice at once, and paged through tied dates.
- A shifted clock, for the real year and 30 days, outages, and a report that clears 90,000 old counts (0.4 s).
- 2,000 of the longest names, a hand-over of 200 (0.1 s), and a release among 2,000 given-up look-alikes (0.06 s).
- Full memory, a second copy on the same data, a linked folder, and data files cut short or removed.

### For the owner to decide
These all happened. They're known gaps, or follow from one, but each could hurt a user. Worst first:

1. **A stranger can take part of a prefix out of use.** Ann reserves `acme`. Bo is refused the prefix
   `acme-tools`, but is granted `tools-acme`, which covers the same names, and `acmesdk`. Ann is then refused
   `acme-tools-cli` and `acme-sdk-py` as `reserved`, and can't hand her `acme-sdk-js` to Cyd, even with `acme`.
   Only Bo or the team can undo that. Bo also gets the name `acmecli`, which keeps Ann from `acme-cli`, and
   the team has no route to undo that.
2. **A stranger's later prefix blocks a hand-over.** Ann holds `left-pad`, and Bo is granted the prefix `left`
   at once. Her offer of it to Cyd is `blocked`. The ticket on hand-overs asks for that, but SPEC.md says that a
   reservation leaves earlier owners' names alone.
3. **An owner can lose a name with almost no chance to reply.**
   - The service was down for 5 seconds of a 6-second notice, and the name went on time.
   - The process was paused (SIGSTOP) past a notice's end. The name went as it resumed, and Ann's reply got
     409. Only a restart adds time.
   - With `STET_MEMORY=96M`, strangers filled the memory with refused requests in 9 seconds. Ann's logins then
     got 503 until her name had gone to Bo. At 128M, 256M and 512M she could still log in.
   - No mail is sent, and once the name has gone neither her `/notices` nor her `/requests` shows why.
4. **A package that's in use can look unused.** A name with no release recorded here and no counts has 0
   downloads, so it goes under notice, and older releases can't be imported. A name whose first release was
   today was given up on counts of 0 for 80 earlier days, with none for the last 10.
5. **One member of the team can take any name in seconds,** though NOTES.md says that the team can't take one
   away. They set both periods to 1 second and raised `max_downloads`, and got a name that had just had a
   release and had 80 million downloads. Nobody can be removed from the team.
6. **Giving up one look-alike spends its numbers for those that are kept** (the open question in NOTES.md). Ann
   gives up `typo-lib`, which has 1.0.0, and gets 409 for `typolib` 1.0.0.
7. **Some look-alikes reach strangers.** Bo gets `padright` beside Ann's `rightpad`. Cyd gets the name `acme`
   while related to Ann, who has the prefix `acme`, and can then leave their organization with it. Publishers'
   own names aren't folded, so `po1icy`, and `ann` with a Cyrillic first letter, can join.
8. **Some honest names are refused.** Ann's `android-sdk-build-tools-23` keeps Bo from
   `android-sdk-build-tools-32`.
