# Notes

## Rules that must always hold
1. Nobody who is unrelated to me holds a name that folds to the same spelling as one of mine.
2. Reserving a prefix takes nothing from those who already have names under it. From then on, no
   stranger receives a name under it, unless they or a relative hold an earlier prefix over that name, or
   another stranger hands it over.
3. Unless I hand it over or give it up, I only lose a name that I've left dormant, and only after a full
   notice period. A notice that ends while the service is down doesn't take it, and none takes it more
   than 10 seconds after its end.
4. While my name is under notice, my reply to any notice that asked me for it keeps it mine.
5. Only keys that the present owner made can publish under a name.
6. A version that was published is never published again, changed or removed, whoever owns the name.
   A number that I published before losing a name is never published afterwards under that name or a
   look-alike.
7. No stranger's prefix overlaps mine, and only I or the policy team can end my reservation. It only
   passes to someone else if I hand it over.
8. Only I, an owner who was given notice and the policy team can see my request and its reply. Who
   holds a name, whether it's under notice and when its owner last replied are public.
9. While joining is closed, each new publisher uses up one invitation from the team.
10. A hand-over takes only what I offered, to the publisher I named, when they accept while my offer is
    pending. All of it moves, or none.
11. A hand-over never leaves strangers with look-alikes or overlapping prefixes, or gives a stranger a
    name under a prefix that I or a relative keep.
12. After a hand-over, my keys can't publish under those names, and nobody can reuse my numbers.
13. Only I, the publisher I named and the policy team can see my offer.
14. Only I can give up my name, and it frees that name alone.
15. A refused attempt to give a name up changes nothing.
16. A prefix shields every name under it from strangers' requests, whichever spelling they ask for,
    unless they or a relative hold an earlier prefix over that name.
17. A later prefix is never why I'm refused a free name under mine.

## Other rules
- Capitals and letters outside ASCII get 400. They aren't folded.
- Words are only known by their separators, so strangers can hold `leftpad` and `padleft`. From five
  words on, `android-sdk-build-tools-23` keeps a stranger from `android-sdk-build-tools-32`.
- A prefix is granted at once and never goes dormant. It shields the dormant names under it from
  strangers, whoever holds those names, and even if it's reserved during a notice.
- A refused request for a held name lists its `reserved` reasons first. They include the prefixes over a
  look-alike that blocks it. A request for a free name only lists the prefixes over that name.
- With `acme` reserved, a stranger can still get the name `acmetools` or `tools-acme`, and either keeps
  the holder from `acme-tools`.
- Two prefixes overlap if one is under the other. A prefix is also refused if it looks like a
  stranger's name.
- A name can be under two prefixes that don't overlap, as `corp-big` is under `corp` and `big-corp`.
  Which came first goes by the clock, to the millisecond, and `GET /prefixes` doesn't show it once one
  has been handed over. In a tie between strangers, neither can have the name.
- An earlier owner under a prefix keeps publishing, but gets no new names there. The prefix's holder
  can ask for their dormant names in the usual way.
- A transfer has to name the held name exactly. It also puts the owner's look-alikes at stake, unless
  the requester is related. All have to be dormant, and they're freed when the name moves. A third
  publisher's look-alike blocks it, unless they're related to the requester.
- With counts for fewer than 80 days, a name with releases gets `downloads_unknown`, or just
  `still_downloaded` if they already exceed the limit. Its `recent_downloads` is their sum either way.
- A name is under one notice at a time. A look-alike that the owner gets during it blocks the transfer.
- No mail is sent. A notice only shows in `GET /notices` and on the name.
- A reply counts whatever it says, for as long as the request is pending, and restarts the quiet
  period of each name at stake.
- The notified owner's reply to a decided request answers the later notice on the name that it asked
  for, if they hold that name, even after losing and regaining it. They're shown the later request, and
  the decided one stays as it was. With no such notice they get 409, even if a look-alike that it had
  at stake is under another.
- An offer is checked for its shape, the password, `to`, its names and then its prefixes being the
  caller's, `already_offered` and its obstacles, in that order. A repeat of its `Idempotency-Key` gets
  409 `already_done`, as for a key.
- A blocked offer lists each reason once. `over_quota` names the last of its names or prefixes, and
  `crowded` each of its names that has those letters.
- An offer that had expired stays `expired` when something in it leaves the giver.
- A name and a prefix that are spelled the same are separate holdings, and can be in separate offers.
- The clock is trusted. If it jumps forward, notices end early, and a jump to over 10 seconds past an end
  counts as an outage. If it's set back, a release or a reply leaves the name's later date as it is. A
  release that's dated before its name was received counts as an earlier owner's from the next start, so
  its number is spent.
- A new policy doesn't move a running notice's end, but its thresholds apply at that end.
- A notice that's judged late gets its new end even if it would have been refused. Once saving works
  again, that may take a minute, and the old end shows until then. Replies are taken meanwhile.
- The service doesn't start if it can't save the new end of a notice that's over.
- Versions are strict SemVer, up to 128 characters. Case and `+build` don't make a new number.
- Releases are dated as they arrive, and none can be imported.
- A key's names are chosen when it's made. It doesn't regain a name that returns to its maker.
- A publisher can't leave an organization while they share a look-alike or an overlapping prefix with
  another member.
- Giving a name up cancels a pending offer that has it. Its counts of downloads stay, and so do past
  requests for it, which still count towards their makers' 20,000. A key that's left with no names
  stays until it's revoked.
- A name that's given up keeps its list of releases, and their numbers are spent even for its former
  owner's other look-alikes.
- A repeat of a give-up's `Idempotency-Key` gets 409 `already_done`, and frees nothing.
- The team can't take a name away. Accounts can't be closed, passwords can't be changed, and nobody can
  be removed from the team.
- While joining is closed, a join without an unused invitation gets 403 whatever else is wrong with it.
  A join that fails doesn't use one up, and nor does one while joining is open.
- An invitation is shown once. It doesn't expire, and can't be withdrawn.
- A publisher may have 2,000 names, 20 prefixes, 20 pending transfers, 100 keys of up to 200 names,
  and in all 20,000 requests, 100,000 releases and 1,000 offers made, however they ended. A name that
  has 100 look-alikes isn't granted, and nobody receives a 101st with the same folded letters. A prefix
  with over 100 look-alikes may be refused too.
- A refusal or a blocked offer lists at most 20 reasons, even if a hand-over moved more of a request's
  names. A reply has at most 2,000 bytes, and a report 1,000 names.
