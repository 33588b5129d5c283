# Reviews

## 2027-01-08, at 384cd03

One bug was found.

### Bug: marking a release urgent can keep it from ever being announced

**Input.** Region eu needs 2 volunteers and 0 downloads. Each release has one file of 10 bytes. ann
runs a1 and a2, and bo runs b1. Each has a disk of 10 bytes and plenty of bandwidth. They check in
hourly, in the order a1, a2, b1, and follow their orders. All serve 1.0, which was announced over a
week ago, and each reports 50 downloads of it. 2.0 is added and marked before the next check-in.

**The right answer.** 2.0 becomes ready about as soon as it does without the mark. Unmarked, it's
ready 27 hours later, with a1 and b1 serving it and a2 keeping 1.0, which also meets rule 9. The
ticket asks for the mark so that a security fix gets "more than the minimum, without raising every
region's needs and so delaying the announcement".

**What it did.** a1 and a2 changed over to 2.0, and b1 kept 1.0. Nothing else had changed 30 days
later: readiness listed only ann, and announcing got 409 `not_ready`, so downloaders couldn't get
the fix through this service. No reply says that the mark is in the way. Once it was cleared, 2.0
took another 54 hours to become ready.

It depends on who checks in last: in the order a1, b1, a2, the marked release was ready in 27 hours.
It also happens on ten full mirrors, with five of ann's, four of bo's and then one of cy's, in a
region that needs 3 volunteers. Unmarked, that's ready in 27 hours, and marked, it was still stuck
after 100. NOTES.md says that one mirror keeps the old release, but not that this can block a launch.

### For the owner to decide

Each of these was seen, and follows from what README.md or NOTES.md says.

1. **An unmarked launch can get stuck too.** eu needs 1 volunteer and 100 downloads, and has two full
   mirrors as above, with bandwidths of 500 and 1,000,000. If the small one checks in first, it takes
   2.0 and the large one keeps 1.0. 2.0 then had 48 of its 100 downloads, and still did after 300
   hours. In the other order it's ready in 27.
2. **A stored source's password is still published,** in every mirror's index, until that release is
   retired. Change any such password.
3. **A stranger can use up a mirror's share without downloading.** 95 HEAD requests used up 950
   bytes with a 10-byte file, and the next downloader was passed on to the source. `GET /gaps` stayed
   empty. If the source has a password, that downloader gets 503.
4. **One damaged file can cost a region its most downloaded release,** during an urgent launch. The
   last mirror of 1.0 was told to replace it with 2.0, and not to repair it (NOTES.md's second
   question). Outside a launch, that mirror can also spend its last bandwidth on fetching a less
   popular release, and then advertise neither.
5. **Rule 9 trusts every mirror's counts.** One mirror that claimed a million downloads of 2.0 made
   the last mirror of 1.0 drop it for the next urgent release.
6. **A mirror can give up a release for an urgent one that it then can't afford to serve.** With 15
   bytes of bandwidth left, it removed 1.0, fetched 2.0, and advertised nothing.
7. **When an urgent launch ends, mirrors can all go back to the old release at once.** Two of three
   dropped 2.0, by then the most downloaded, and fetched 1.0 again. One of them then changed back, so
   2.0 had one mirror for 53 hours.
8. **Daily restarts stall a launch on full mirrors that leave out `published_expires`.** Nothing was
   removed in five days, and the mirror that was making room advertised nothing throughout.
9. **Restoring a copy of the data** brought back a revoked key, and downloads of a retired release.
10. **A clock that jumped three hours ahead** had a file removed an hour before its index expired.

### What else was tried

The cases that take hours ran as scenario tests of the real `main`, in a scratch copy. The rest used
the built server. Nothing else was wrong in:

- 35 odd sources and addresses, odd download paths and queries, bad marks, and extreme reports.
- Calls by a stranger and by a mirror, repeated idempotency keys, 20 racing copies of a report, and
  1,000 racing downloads, of which the mirror got just the 100 that it could afford.
- Kills and restarts, test/older_data, and a second server on the same data, which is refused. With a
  data file cut in half, the server logs that and starts on what's left.
- 40 random fleets over 300 hours, with and without a mark. All were given safe orders, and settled
  within 82 hours.
- 2,000 mirrors with 500 urgent releases, where a check-in took 0.1 s and a restart 1.5 s, and a
  reply of 50,000 fetches with the longest names, which took 0.7 s.

Restoring with Stet's backup tool wasn't tried.

## 2027-01-08, a second review, at 2d8b54f

Two more bugs were found. In every case below, unless it says otherwise, each mirror has its own
volunteer, an address and plenty of bandwidth. The mirrors check in hourly, in order and a minute
apart, send `published_expires`, and follow their orders. The region needs 0 downloads, and each
release has one file of 10 bytes.

### Bug: after an outage or one damaged file, full mirrors drop releases that the region has room for

**Input.** Region eu needs 1 volunteer. m0 to m9 each have a disk of 10 bytes. Each mN serves release
rN, which was announced over a week ago, and reports 100 - N downloads of it. `GET /gaps` has been
empty for a week. Then one of these happens:

- A. The service is down for 24 hours. Nothing changes on any mirror.
- B. m0 reports a wrong hash for r0 once, and has repaired it by its next check-in.

**The right answer.** In A, each mirror advertises what it has, and nothing is removed or fetched,
just as after an outage of 7 hours. In B, it takes only one mirror to stand in for r0, and the rest
go on serving. SPEC.md assigns releases by regional gaps, to mirrors with limited bandwidth. NOTES.md
lets a release go unadvertised "for a day or two while mirrors make room for another", and for longer
only if there's no room for it.

**What it did.**
- A. At their first check-in, m1 to m9 were told to remove the region's only copies of r1 to r9. All
  nine then fetched r1, even m1, which had just deleted it. A day later eight removed that and fetched
  r2, and so on. After 45 fetches each mirror had what it began with, and **r9 had been missing for
  nine days** (219 hours).
- B. All ten were sent empty indexes, so `GET /gaps` listed every release. One came back each hour,
  and the last after 11 hours. With 30 mirrors and releases, six mirrors deleted their only copies,
  and the last release was missing for 162 hours.

It also happens to a layout that the service chose itself. Ten mirrors of 40 bytes, in a region that
needs 2 volunteers, had been given two copies each of 20 releases. After a 24-hour outage they were
told to remove 32 of those 40 copies, and took 80 fetches and 84 hours to get back to the same
layout. A 20-hour outage did no harm.

### Bug: if a release takes over a day to fetch, full mirrors fetch and delete it again and again

**Input.** Region eu needs 2 volunteers. Ten mirrors with disks of 300 bytes serve 1.0, which was
announced over a week ago, and each reports 50 downloads of it. 2.0 is added, unmarked. Both have 30
files of 10 bytes. Each mirror finishes one fetch an hour.

**The right answer.** Two mirrors finish 2.0, and it's ready in about 56 hours, as it is when it's
marked urgent. README.md says that "a fetch that isn't finished is simply ordered again". The
48-hour limit on preparing is there so that a stuck mirror can't hold up a launch for good, and these
mirrors report another file at every check-in.

**What it did.** m0 and m1 waited a day for room, and fetched 24 of the 30 files. At hour 49 they
were told to delete those, and then to fetch 1.0 again. m2 and m3 did the same two days later, and so
on around the fleet. **After 30 days, announcing still got 409 `not_ready`,** and the mirrors had
fetched 15,540 bytes where 600 would do. With 24 files it's ready in 50 hours. With 25, on three
mirrors in a region that needs 1 volunteer, it still wasn't after 300.

### For the owner to decide

Each of these was seen, and follows from what README.md or NOTES.md says, or from how the server
library holds off callers.

1. **A download in progress can be ordered deleted, over and over.** A mirror with 14 bytes free
   reported half of a 10-byte file as `2.0/f0.part`. That counts as a stray file, so it was told to
   remove it and then to fetch it again, each of the three times that this was tried. README.md
   doesn't tell mirrors to keep such files out of their reports.
2. **A mirror can spend its bandwidth on other releases, and then not serve an urgent one.** An empty
   one with 1,000 bytes left fetched the urgent 2.0 and 985 bytes of others. It then advertised
   nothing, and 2.0 wasn't ready.
3. **A launch can take a region's most downloaded release off its only mirror with an address,** if
   one without an address serves it too. `GET /gaps` then shows its downloaders going to the source.
   A release can also be announced when no mirror has an address.
4. **At the largest size, mirrors mustn't all check in on the hour.** When 2,000 that each serve 500
   releases with the longest names did, 1,517 got 503. With 100 releases of 20 files, all got 200
   within 23 s. README.md doesn't ask mirrors to spread out their check-ins, or to retry a 503.

### What else was tried

The cases that take hours ran as scenario tests of the real `main`, in a scratch copy. Nothing was
wrong in these, on the built server:

- `published_expires` in other time zones and spellings, cut to seconds, and in the years 1 and 9999.
- Downloads with a browser's or a proxy's headers, a range, a wrong token or extra query names.
- Names with `+` and dots in paths, `avoid` and pages of `GET /mirrors`, and reports with odd names.
- The lists, readiness, downloads and a restart, with those 2,000 mirrors, and 200 reports of 50,000
  files at once.

A separate model of the assignment rules, with quick fetches and no faults, was also run on 2,500
small random fleets. It found none that never settled, or whose unmarked launch lacked volunteers
when the region had one to spare.
