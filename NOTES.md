# Notes

## Rules that must always hold
1. No stranger holds a name that folds to the same spelling as one of mine, or a prefix that overlaps
   one of mine, even after a hand-over.
2. My prefix takes nothing from those who already have names under it. It shields every name under it
   from strangers' requests, whichever spelling they ask for, unless they or a relative hold an earlier
   prefix over that name. A later prefix is never why I'm refused a free name under mine. The only other
   way for a stranger to receive a name under my prefix is a hand-over from another stranger.
3. Only I or the policy team can end my reservation. It only passes to someone else if I hand it over.
4. I only lose a name if a request takes it, if I hand it over or if I give it up.
5. A request only takes a name that I've left dormant, and only after a full notice period. It doesn't
   take it if the notice ends while the service is down, or more than 10 seconds after that end. While
   the name is under notice, my reply to any notice that asked me for it keeps it mine.
6. A hand-over takes only what I offered, to the publisher I named, when they accept while my offer is
   pending. All of it moves, or none.
7. Only I can give up my name, and that frees it alone. A refused attempt changes nothing.
8. Only keys that a name's present owner made can publish under it, and a version that was published is
   never published again, changed or removed. However I lose a name, my keys lose it too, and nobody
   publishes the numbers that it had under that name or a look-alike.
9. Only its parties and the policy team can see a request, its reply or an offer. A request's parties are
   the publisher who made it and an owner who was given notice. Who holds a name, whether it's under
   notice and when its owner last replied are public.
10. While joining is closed, each new publisher uses up one invitation from the team.

## Other rules

Names and prefixes:
- Capitals and letters outside ASCII get 400. They aren't folded, and nor are publishers' own names.
- Words are only known by their separators, so strangers can hold `leftpad` and `padleft`. From five
  words on, `android-sdk-build-tools-23` keeps a stranger from `android-sdk-build-tools-32`.
- A prefix is granted at once and never goes dormant. It shields the dormant names under it, whoever
  holds them, and even if it's reserved during a notice.
- With `acme` reserved, a stranger can still get the name `acmetools` or `tools-acme`, and either keeps
  the holder from `acme-tools`.
- Which of two prefixes came first goes by the clock, to the millisecond, and `GET /prefixes` doesn't
  show it once one has been handed over.
- An earlier owner under a prefix keeps publishing, but gets no new names there. The prefix's holder
  can ask for their dormant names in the usual way.

Requests and notices:
- A transfer has to name the held name exactly. It also puts the owner's look-alikes at stake, unless
  the requester is related. All have to be dormant, and they're freed when the name moves. A third
  publisher's look-alike blocks it, unless they're related to the requester.
- A refused request for a held name lists its `reserved` reasons first. They include the prefixes over a
  look-alike that blocks it. A request for a free name lists its look-alikes first, and then only the
  prefixes over that name.
- With counts for fewer than 80 days, a name with releases gets `downloads_unknown`, or just
  `still_downloaded` if they already exceed the limit. Its `recent_downloads` is their sum either way.
- A name is under one notice at a time. A look-alike that the owner gets during it blocks the transfer.
- No mail is sent. A notice only shows in `GET /notices` and on the name.
- A reply counts whatever it says, for as long as the request is pending.
- The notified owner's reply to a decided request answers the later notice on the name that it asked
  for, even if they have lost and regained that name. They're shown the later request, and the decided
  one doesn't change. With no such notice they get 409, even if a look-alike that it had at stake is
  under another.
- A new policy doesn't move a running notice's end, but its thresholds apply at that end.
- A notice that's judged late gets its new end even if it would have been refused. Once saving works
  again, that may take a minute, and the old end shows until then. Replies are taken meanwhile.
- The service doesn't start if it can't save the new end of a notice that's over.
- The clock is trusted. If it jumps forward, notices end early, and a jump to over 10 seconds past an end
  counts as an outage. If it's set back, a release or a reply doesn't make the name's date earlier. A
  release that's dated before its name was received counts as an earlier owner's from the next start, so
  its number is spent.

Offers and giving up:
- An offer is checked for its shape, the password, `to`, its names and then its prefixes being the
  caller's, `already_offered` and its obstacles, in that order.
- A blocked offer lists each reason once. `over_quota` names the last of its names or prefixes, and
  `crowded` each of its names that has those letters.
- An offer that had expired stays `expired` when something in it leaves the giver.
- A name and a prefix that are spelled the same are separate holdings, and can be in separate offers.
- A name's counts of downloads and the past requests for it outlast its being given up.
- Repeating the `Idempotency-Key` of an offer, a give-up or a new key gets 409 `already_done`.

Keys and releases:
- Versions are strict SemVer, up to 128 characters.
- Releases are dated as they arrive, and none can be imported.
- A key's names are chosen when it's made. It doesn't regain a name that returns to its maker, and one
  that's left with no names stays until it's revoked.

Accounts and the policy team:
- No route lets the team take a name away. But one member can shorten both periods to a second, raise
  `max_downloads` and ask for the name like anyone else, which leaves its owner almost no time to reply.
- Accounts can't be closed, passwords can't be changed, and nobody can be removed from the team.
- While joining is closed, a join without an unused invitation gets 403 whatever else is wrong with it.
  A join that fails doesn't use one up.
- An invitation doesn't expire, and can't be withdrawn.

Limits:
- A publisher may have 2,000 names, 20 prefixes, 20 pending transfers, 100 keys of up to 200 names,
  and in all 20,000 requests, 100,000 releases and 1,000 offers made, however they ended.
- A name that has 100 look-alikes isn't granted, and a prefix with over 100 may be refused too.
- A refusal or a blocked offer lists at most 20 reasons, even if a hand-over moved more of a request's
  names. A reply has at most 2,000 bytes, and a report 1,000 names.
- A page has 50 items, or as many as `limit` says, from 1 to 200.
