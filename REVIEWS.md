# Reviews

## 2027-01-08, at 9fb6db6

**No bug found.** All of this was tried on the built program:
- A separate model, written from README.md and NOTES.md, agreed with it over 40 runs of 350 drawn steps:
  requests, prefixes, give-ups, offers, releases, replies, organizations and kills. Timed transfers were
  tried by hand, and among eight callers acting at once for a minute.
- Odd names, versions, bodies, days and cursors; strangers, keys and the team on routes that aren't theirs;
  repeated idempotency keys; each of 1,000 versions sent twice at once, and paged through tied dates.
- A shifted clock, for the real year and 30 days, outages, and a report that clears 90,000 old counts (0.4 s).
- 2,000 of the longest names, a hand-over of 200 (0.1 s), and a release among 2,000 given-up look-alikes (0.06 s).
- Full memory, a second copy on the same data, a linked folder, and data files cut short or removed.

### For the owner to decide
These all happened. They're known gaps, or follow from one, but each could hurt a user. Worst first:

1. **A stranger can take part of a prefix out of use.** Ann reserves `acme`. Bo is refused the prefix
   `acme-tools`, but is granted `tools-acme`, which covers the same names, and `acmesdk`. Ann is then refused
   `acme-tools-cli` and `acme-sdk-py` as `reserved`, and can't hand her `acme-sdk-js` to Cyd, even with `acme`.
   Only Bo or the team can undo that. Bo also gets the name `acmecli`, which keeps Ann from `acme-cli`, and
   the team has no route to undo that.
2. **A stranger's later prefix blocks a hand-over.** Ann holds `left-pad`, and Bo is granted the prefix `left`
   at once. Her offer of it to Cyd is `blocked`. The ticket on hand-overs asks for that, but SPEC.md says that a
   reservation leaves earlier owners' names alone.
3. **An owner can lose a name with almost no chance to reply.**
   - The service was down for 5 seconds of a 6-second notice, and the name went on time.
   - The process was paused (SIGSTOP) past a notice's end. The name went as it resumed, and Ann's reply got
     409. Only a restart adds time.
   - With `STET_MEMORY=96M`, strangers filled the memory with refused requests in 9 seconds. Ann's logins then
     got 503 until her name had gone to Bo. At 128M, 256M and 512M she could still log in.
   - No mail is sent, and once the name has gone neither her `/notices` nor her `/requests` shows why.
4. **A package that's in use can look unused.** A name with no release recorded here and no counts has 0
   downloads, so it goes under notice, and older releases can't be imported. A name whose first release was
   today was given up on counts of 0 for 80 earlier days, with none for the last 10.
5. **One member of the team can take any name in seconds,** though NOTES.md says that the team can't take one
   away. They set both periods to 1 second and raised `max_downloads`, and got a name that had just had a
   release and had 80 million downloads. Nobody can be removed from the team.
6. **Giving up one look-alike spends its numbers for those that are kept** (the open question in NOTES.md). Ann
   gives up `typo-lib`, which has 1.0.0, and gets 409 for `typolib` 1.0.0.
7. **Some look-alikes reach strangers.** Bo gets `padright` beside Ann's `rightpad`. Cyd gets the name `acme`
   while related to Ann, who has the prefix `acme`, and can then leave their organization with it. Publishers'
   own names aren't folded, so `po1icy`, and `ann` with a Cyrillic first letter, can join.
8. **Some honest names are refused.** Ann's `android-sdk-build-tools-23` keeps Bo from
   `android-sdk-build-tools-32`.

## 2027-01-08, a second review, at c5b9b1d

**One bug found.** This looked where the review above didn't. All of it was tried on the built program:
- Prefixes together with look-alikes and timed transfers.
- Data written by builds of 8f9b0a9 and b850b98, with keys, invitations, past transfers, and running and
  overdue notices. It loaded, and lost names' numbers were spent. The first build refuses today's data.
- 4,000 notices that ended in an outage, and then 2,000 replies racing their new end, with a kill. The owner
  kept just the names whose replies got 200.
- A reply, a revocation and transfers on the longest names, with 100 keys each (0.02 s for the first two).
- Failing writes, the data folder moved, removed or replaced in use, and a notice that ends during a shutdown.
- Nulls and repeated fields in the policy, keys' ids as publishers, another's cursor, a page's last name given
  up, a stranger guessing passwords, and README.md's example.

### Bugs

1. **A stranger takes away a dormant name that's under its owner's prefix, by asking for a look-alike.**
   - **Input.** Ann and Bo are unrelated, and the team sets `{"quiet_seconds":1,"notice_seconds":2}`. Ann
     reserves the prefix `acme`, and is granted the names `acme-cli` and `acmecli`. A second later Bo asks for
     `acme-cli`, and is rightly refused as `reserved`. He then asks for `acmecli`, and Ann doesn't reply.
   - **Right answer.** Ann keeps `acme-cli`, so Bo's request is refused. NOTES.md says that a prefix "shields
     the dormant names under it from strangers, even if it's reserved during a notice". It also says that a
     transfer frees the owner's look-alikes, but makes no exception to the shield for that.
   - **What it did.** The request was `pending` with both names at stake, and then `transferred`.
     `GET /names/acme-cli` got 404. Ann still had the prefix, but was refused `acme-cli` as a `look_alike` of
     Bo's `acmecli`.
   - **Also seen** with `cli-acme` for `acmecli`, with the prefix reserved during the notice, and with a
     release and 270 downloads on `acme-cli`, whose key then got 404. If Ann doesn't hold the second spelling,
     Bo is refused and she keeps `acme-cli`. So it's taking a spelling to protect the package that loses it.

### For the owner to decide
These happened too, and aren't counted as bugs. The first two add to gap 3 above.

1. **Behind a proxy, a stranger can keep an owner from logging in for a whole notice.** An owner's login name is
   public. With wrong passwords for `ann` coming from the same address as hers, all 25 of her logins in a
   150-second notice got 429, and the name went. A session that she already had still worked, but those last 30
   days. With `STET_BEHIND_PROXY=https` and her own `X-Forwarded-For` she got in. README.md doesn't mention that
   setting.
2. **A notice runs on while nothing can be saved.** A limit on file size made every write fail, and Ann's three
   replies during the notice got 507. The name went within a second of writes working again, and her next reply
   got 409. `/healthz` said `ok` throughout, as it did when the data folder was removed and writes got 503.
3. **A colleague who has already joined isn't added to the team.** README.md says to start again with their name
   as `ADMIN_NAME`. The service starts, only its log warns, and they still get 403.
4. **Strangers keep long look-alikes from before 7faf625,** as README.md's "Nothing checks older rows" allows. Ann
   had `android-sdk-build-tools-23` and Bo `android-sdk-build-tools-32`. She then couldn't hand hers to Cyd, or
   leave an organization that had no other member (409 `shares_spelling`).
