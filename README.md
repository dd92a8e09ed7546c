# Custody of Package Names

This HTTP service decides who may publish under each name in a package registry. It keeps one publisher
from getting a name that could be mistaken for another's, and it lets an abandoned name go to someone new
once its owner has had fair notice. It records releases, but the packages' files are kept elsewhere.

A publisher asks for a name or a prefix. The request is granted, or refused with reasons, or, if the name is
held but dormant, it starts a timed transfer that the owner can stop by replying. An owner can also hand
names and prefixes over to another publisher, or give a name up.

The registry's *policy team* sets the waiting periods, reports downloads and puts publishers in
organizations. Two publishers in one organization are *relatives*, and any other two are *strangers*.

## Running it

Build the service and start it:

    stet build
    ADMIN_NAME=policy ADMIN_PASSWORD='a long secret' tmp/main

It listens on `HOST` and `PORT` (127.0.0.1:8080), and keeps its data in the folder `DATA` (data).
The start makes an account for `ADMIN_NAME`, and puts it on the policy team.

Then run this in another terminal, while the service is new. It takes a name from Ann to Bo, with the
waiting cut to seconds. It needs curl and GNU date.

```sh
api() { curl -s -w '\n' -X "$2" "127.0.0.1:8080$3" ${1:+-H "Authorization: Bearer $1"} ${4:+--json "$4"}; }
field() { sed "s/.*\"$1\":\"\([^\"]*\)\".*/\1/"; }

team=$(api '' POST /login '{"name":"policy","password":"a long secret"}' | field token)
ann=$(api '' POST /join '{"name":"ann","password":"ann password"}' | field token)
bo=$(api '' POST /join '{"name":"bo","password":"bo password"}' | field token)

api $ann POST /requests '{"name":"left-pad"}'                # granted
api $ann POST /requests '{"kind":"prefix","name":"acme"}'    # granted
key=$(api $ann POST /keys '{"label":"ci","names":["left-pad"],"password":"ann password"}' | field key)
api $key POST /names/left-pad/releases '{"version":"1.0.0"}'
api $bo POST /requests '{"name":"pad_1eft"}'                 # refused: look_alike
api $bo POST /requests '{"name":"acrne-tools"}'              # refused: reserved

for ago in $(seq 0 89); do
  api $team PUT /downloads/$(date -u -d "$ago days ago" +%F) '{"counts":[{"name":"left-pad","count":3}]}'
done
api $team PATCH /policy '{"quiet_seconds":1,"notice_seconds":2}'
sleep 2
api $bo POST /requests '{"name":"left-pad"}'                 # pending
sleep 4
api $bo GET '/requests?limit=1'                              # transferred
api $key POST /names/left-pad/releases '{"version":"1.0.1"}' # 403 out_of_scope
```

### Adding a colleague

To add a colleague to the policy team, start the service again with another `ADMIN_NAME` and its
`ADMIN_PASSWORD`. That only works for a name that nobody has joined with. If somebody has, the service still
starts, but only warns in its log: that account keeps its password, and stays off the team.

### Memory

All of the data is in memory, and requests, releases and offers are kept for good. One account that fills
its quotas with the longest names takes about 215 MB: 55 for requests, 90 for releases, 25 for names and
keys, 30 for offers and 15 for the numbers that handing its names over spends. If each write has an
`Idempotency-Key`, it's about 390 MB until those expire after a day. Giving up names that have releases
spends more numbers: at the same rate, up to 135 MB more, if the team counts the downloads of 20,000 such
names. So close joining (below) unless you trust everyone who can reach the service.

### Behind a proxy

Start it with `STET_BEHIND_PROXY=https`, or `http` if callers reach the proxy without TLS:

    STET_BEHIND_PROXY=https ADMIN_NAME=policy ADMIN_PASSWORD='a long secret' tmp/main

Have the proxy add each caller's address to the end of `X-Forwarded-For`. In nginx that's
`proxy_set_header X-Forwarded-For $proxy_add_x_forwarded_for;`. With two proxies in a row, use `https,2`.
The header is only trusted from this machine or a private address. For a proxy at a public one, use
`https,1,public`, and let nobody else reach the port. Leave the setting out if there's no proxy.

Wrong passwords are limited by address. Without that setting and that header, all callers count as one
address. A stranger who keeps sending wrong passwords for `ann` then has her own logins refused with 429,
so she may be unable to reply to a notice, and lose the name. A session that she already has still works.

With them, the stranger gets 429 and she gets in, unless they share an address or an IPv6 /48. Guesses from
twenty networks or more can still keep her out, except at an address that she has recently logged in from.

## How requests are judged

- **Names** are up to 100 characters: words of a-z and 0-9, joined by `-`, `_` or `.`.
- **Look-alikes** are names that match once separators are dropped, words are reordered, and
  `0`/`o`, `1`/`i`/`l`, `5`/`s`, `d`/`cl`, `m`/`rn` and `w`/`vv` are taken as the same. Only one
  publisher and their relatives may hold them. A name of five words or more looks like any name that has
  the same folded letters.
- **A prefix** covers the names whose first words look like it, so `acme` covers `acme` and
  `acrne_tools`, but not `acmeology`. A stranger's request is refused as `reserved` if it asks for one of
  those names, or would put one at stake as a look-alike.
- **A prefix is refused** if it looks like a stranger's name, or overlaps a stranger's prefix. Two prefixes
  overlap only if one is under the other. So strangers can hold `acme` and `tools-acme`, though both cover
  `acme-tools`.
- **Of two prefixes over a name, the earlier wins.** A stranger's prefix doesn't keep a name from someone
  if they or a relative hold an earlier one that also covers it. In a tie, neither is earlier. A hand-over
  doesn't change which came first, but a prefix that's ended and reserved again is new.
- **A name is dormant** if it has been held for 365 days with no release or reply in that time, and
  has had at most 1,000 downloads in the last 90 days. If it has releases, at least 80 of those days
  need a count, which may be 0.
- **A transfer** gives the owner 30 days' notice. A reply or a release stops it. Otherwise it's
  judged again when the notice ends, and the name moves without the old owner's keys.
- **A notice that's already over when the service starts** stays pending, and ends 24 hours after the
  start, or one notice period after if that's shorter.
- **A notice that's judged more than 10 seconds after its end** stays pending too, and gets the same time
  from that moment. That's whatever held it up, such as a pause or a full disk, and it can happen again at
  the new end. An outage that ends before the notice does adds no time.
- **A version's number is spent** for all of a name's look-alikes if the name had it when an owner lost it,
  in any way. Otherwise look-alikes keep separate numbers.

## Handing over by agreement

- **An offer** gives another publisher one notice period to accept 1 to 200 of the caller's names and
  prefixes. It changes nothing else, and stops no notice. Something that's in a pending offer gets 409
  `already_offered`.
- **Accepting** moves all of it at once, dormant or not, and dates it afresh. Each name keeps its
  releases, loses its keys and has its numbers spent. Nothing else moves or is freed.
- **Obstacles** are looked for when an offer is made and again when it's accepted, as things would stand
  afterwards. One gives 409 `blocked` with `reasons`, and changes nothing. The giver counts as a stranger
  to the recipient unless they're related.
  - `look_alike`: a stranger would hold a name that looks like an offered name or prefix.
  - `reserved`: an offered name would be under a prefix whose holder is a stranger to the recipient, and
    is the giver or related to the giver. It makes no difference which prefix came first.
  - `overlaps`: an offered prefix would overlap a stranger's.
  - `over_quota`, `crowded`: the recipient would have too many names, prefixes or names with the same
    letters.
- **A pending request** that had a moved name at stake ends, and its notices are lifted. It's
  `transferred` if its requester now holds the name that it asked for, and otherwise refused as
  `recently_acquired`.
- **An offer's `outcome`** is `pending`, `transferred`, `canceled` or `expired`. It's canceled for good
  once anything in it leaves the giver another way, and an outage gives it no more time. Accepting or
  canceling one that has ended gets 409 `not_pending`.

Other writes wait while an offer is judged. With 200 of the longest names, each with 99 look-alikes,
that takes up to about half a second.

## Giving a name up

An owner can free a name at once, dormant or not. It leaves their list, keys and quota, and anyone may
ask for it like any other free name. Their other names and prefixes stay, even look-alikes. Its releases
stay too, and their numbers are spent.

It's refused, in this order, with:
- 400 for a bad name or body, and 403 `bad_password`.
- 404 if nobody holds the name, and 403 `not_yours` for anyone but its owner, even the policy team.
- 409 `under_notice`. Its owner can reply, or hand it over.
- 409 `still_downloaded` or `downloads_unknown`, if a request for it would get that reason.

## Routes

Bodies are JSON, and callers send a bearer token. A list is `{"items", "next"}`, and takes
`?limit=` and `?from=NEXT`, except that /keys comes whole. A write that repeats an
`Idempotency-Key` isn't done twice.

| Route | Who | What |
|-|-|-|
| `POST /join`, `POST /login` | anyone | `{name, password}` gives `id` and `token` |
| `POST /invitations` | policy team | Gives an `invitation`, shown once |
| `POST /logout` | publisher | Ends the session |
| `POST /requests` | publisher | `{name, kind}`, where `kind` is `single` (the default) or `prefix` |
| `GET /requests` | publisher | Their own requests, newest first |
| `GET /notices` | publisher | The pending requests for their names |
| `GET /requests/:id` | requester, notified owner, policy team | One request |
| `POST /requests/:id/reply` | notified owner | `{message}` stops the transfer or, once it's decided, a later one of its name |
| `POST /requests/:id/cancel` | requester, policy team | Calls the transfer off |
| `POST /handovers` | publisher | `{to, names, prefixes, password}` makes an offer |
| `GET /handovers` | publisher | The offers that they made or received, newest first |
| `GET /handovers/:id` | either party, policy team | One offer |
| `POST /handovers/:id/accept` | recipient | Moves all that's in it |
| `POST /handovers/:id/cancel` | either party, policy team | Calls it off |
| `POST /keys` | publisher | `{label, names, password}` gives a publishing `key`, shown once |
| `GET /keys`, `DELETE /keys/:id` | publisher | Lists and revokes their keys |
| `POST /names/:name/releases` | publishing key | `{version}` records a release, or gets 409 if it's used or spent |
| `GET /names/:name`, `GET /names/:name/releases` | anyone | A name's owner and activity, and its releases |
| `POST /names/:name/give-up` | owner | `{password}` frees the name, and gets 204 |
| `GET /prefixes` | anyone | The reservations |
| `DELETE /prefixes/:name` | holder, policy team | Ends a reservation |
| `GET /publishers/:id`, `GET /publishers/:id/names` | anyone | A publisher, and their names |
| `PUT`, `DELETE /publishers/:id/organization` | policy team | `{name}` relates publishers |
| `PUT /downloads/:day` | policy team | `{counts: [{name, count}]}` for a UTC day of the last 90 |
| `GET /policy`, `PATCH /policy` | anyone, policy team | `{quiet_seconds, notice_seconds, max_downloads, open_to_join}` |
| `GET /policy/requests`, `GET /policy/handovers` | policy team | Everyone's requests, and offers |

Anyone may join until the team sets `open_to_join` to false. A join then gets 403 `invitation_needed`
unless its body also has an unused `invitation`, and each of those admits one publisher.

A request that's recorded gets 201 even if it's refused, so read its `outcome`: `granted`,
`refused`, `pending`, `transferred` or `canceled`. Each of its `reasons` has a `code`, the `name`
that's in the way and a `message`. src/outcome.stet lists them.

## What's proved, and what isn't

`stet prove --thorough` checks the proofs, and `stet test --thorough --scripts` runs the tests. Below, the
periods and the limit on downloads are whatever the policy team has set, and a period can be as short as a
second.

### Proved of every route and job

An owner can only lose a name in three ways: a request takes it, they hand it over, or they give it up.

When a request takes a name:
- The request was pending and its notice had run out, and the name had gone a whole quiet period with no
  release or reply. The name goes to the requester, or is freed.
- The notice is judged within 10 seconds of its end. That doesn't count the time that saving the result takes.
- The name's total of recent downloads is within the limit. If it has releases, it also has counts for 80 of
  the last 90 days. Adding up those downloads and days is only tested.

When it's handed over:
- It's in a pending offer, which its recipient accepts before it expires. All that's in the offer then goes
  from the giver to the recipient, and is dated afresh. That the giver still holds it is checked on every
  acceptance.
- The recipient is no stranger to any prefix over the name that the giver or a relative keeps.

When it's given up:
- Its owner does that, and the name isn't under notice. One name is freed, and no other name or prefix
  changes.
- Its downloads meet the same conditions as when a request takes it.

In all three cases:
- The name loses all of its keys, and any pending offer that has it ends.
- A number that it had is never published afterwards under it or a look-alike.

Receiving names and prefixes:
- Nobody receives a name that looks like a stranger's name. A free name only goes to the caller.
- No request is granted a name under a stranger's prefix, puts one under notice or takes one, whichever
  spelling was asked for, unless the requester or a relative holds an earlier prefix over that name.
- A prefix's place in the order is the time when it was reserved, and nothing changes that.
- Nobody receives a name that leaves them with over 100 names of the same folded letters.
- Nobody receives a prefix that looks like a stranger's name, or overlaps a stranger's prefix.
- Making or ending a reservation changes no name. Only its holder or the policy team ends one, and only a
  hand-over passes it on.
- A publisher can't leave their organization while one of their names looks like another member's name, or
  one of their prefixes overlaps another member's prefix.

Requests and notices:
- A request only puts the name that it asks for and its look-alikes at stake. One that's refused or
  canceled takes none of them, and one that's granted or transferred gives the requester what they asked for.
- A pending request has a notice on the name that it asks for, and its notices stay until it's decided.
  Every notice belongs to a pending request that's addressed to the name's owner, and both have the same end.
- A notice's end is at least a whole notice period away when it's given. No signed-in caller can move that
  end. It only moves once it has passed, and only later: to at most 24 hours ahead, or one notice period
  if that's less.
- The quiet period starts again when a name is received, has a release, or is at stake in a request that
  gets a reply. While its owner stays the same, those dates are never cleared or moved back.
- A reply refuses its request for good, so that request never takes a name. A release lifts its name's notice.
- Only the notified owner replies, and only the requester or the policy team cancels. Who asked, for what
  and from whom never changes.

Offers:
- Only the holder of all that's in an offer can make it. It lasts the notice period then in force, and its
  terms never change.
- A pending offer ends if anything in it changes hands or is freed. Otherwise only a party or the policy
  team can cancel it. Once an offer is saved as ended, that's final.

Keys and releases:
- A name is received with no keys. While it's held, only its owner adds or removes one, and only a name's
  own keys publish under it.
- A release is never replaced or removed, so its number can't be used again under that name.

The policy team:
- Only the team sets the policy, downloads and organizations. A count of downloads from the last 90 days
  can be corrected, but is never removed.
- Only the team makes invitations, and none is used up while joining is open.

### Proved of the functions that the routes call

These hold for calls that don't panic. That a route passes on the right caller and what they sent, and
sends back the answer, is only tested.
- An owner can list and read each pending request for their names, and their reply to it is taken.
- Their reply to a decided request that gave them notice is taken too, if the name that it asked for is
  theirs and under notice again. It lifts that notice.
- Extending a notice sets its end, on the request and on each name at stake, to 24 hours after the service
  started, or one notice period after if that's shorter.
- A notice that's judged more than 10 seconds after its end stays pending, and is extended in the same way
  from that moment. One that's judged sooner is decided, and its end doesn't move.
- A free name is never refused as `reserved` for a prefix that came after one over it that the requester or
  a relative holds. For a held name, that's only tested.
- An offer is only blocked as `reserved` for a prefix that the giver or a relative would keep, and whose
  holder is a stranger to the recipient.
- While joining is closed, a publisher is admitted just if they have an unused invitation, and that
  one alone is used up.
- Accepting an offer changes the holder of nothing outside it, and changes nothing at all if it's
  blocked. A request that it ends is `transferred` just if its name went to its requester.
- Giving a name up succeeds just if the caller holds it, it's under no notice and its downloads allow it.
  It frees the name that was given, and a refusal changes nothing. Its route only tries it once the
  sign-in library has confirmed a password.
- `GET /requests/:id` and `GET /handovers/:id` tell a publisher nothing of a request or an offer that
  they're no party to, not even that it exists. The policy team sees them all.
- A version's number is what comes before any `+`, in lower case.
- A name's total of downloads is at least each of its last 90 days' counts. With no count in that
  time, it's unknown if the name has releases, and otherwise 0.

### Where the proofs stop

- They trust the store, the sign-in library and the machine's clock. They don't cover who the caller is,
  or who is on the policy team.
- They take src/spelling.stet's word for which names look alike, and which a prefix covers. That it's
  right, and the same whichever name came first, is only tested: against a plain version on drawn names,
  and against random disguises.
- They start from an empty store, or from data that obeys the rules. Nothing checks older rows.
- A server that refused every request would keep all the rules under "Proved of every route and job". So
  a plain model (src/model.tests) tests, through the routes, that fair requests are granted, due transfers
  made, fair offers accepted and unused names given up.

The quotas on requests, releases and offers are checked on every change, but not proved.

These are only tested too:
- The team's reports of downloads, its policy and its organizations are saved as they were sent.
- The start finds and extends each notice that ended while the service was down.
- The start adds `ADMIN_NAME` to the team, unless somebody has joined with that name.
- Prefixes in older data go by their `since`.
- Behind a proxy, a stranger's wrong passwords from another address don't keep an owner out.
- The start finds the numbers that were spent by transfers in older data, and only lost names' numbers
  are spent.
- While joining is closed, no join gets round the check for an invitation.
- The key that's added to a name is the one that its owner was given, and it stops when it's revoked.
- An offer needs the password, saves what was sent, is judged when it's made, has nothing that's in
  another pending offer, and shows as `expired` on time.
- The other routes hide requests, offers, replies and keys.
- Which names and versions are well formed, and otherwise which reasons or error a refusal gives.
- Paging, the other quotas, and what survives a crash.
