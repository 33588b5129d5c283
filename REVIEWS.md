# Reviews

## 2027-01-08, at 384cd03

One bug was found.

### Bug: marking a release urgent can keep it from ever being announced

**Input.** Region eu needs 2 volunteers and 0 downloads. Each release has one file of 10 bytes. ann
runs a1 and a2, and bo runs b1. Each has a disk of 10 bytes and plenty of bandwidth. They check in
hourly, in the order a1, a2, b1, and follow their orders. All serve 1.0, which was announced over a
week ago, and each reports 50 downloads of it. 2.0 is added and marked before the next check-in.

**The right answer.** 2.0 becomes ready about as soon as it does without the mark. Unmarked, it's
ready 27 hours later, with a1 and b1 serving it and a2 keeping 1.0, which also meets rule 9. The
ticket asks for the mark so that a security fix gets "more than the minimum, without raising every
region's needs and so delaying the announcement".

**What it did.** a1 and a2 changed over to 2.0, and b1 kept 1.0. Nothing else had changed 30 days
later: readiness listed only ann, and announcing got 409 `not_ready`, so downloaders couldn't get
the fix through this service. No reply says that the mark is in the way. Once it was cleared, 2.0
took another 54 hours to become ready.

It depends on who checks in last: in the order a1, b1, a2, the marked release was ready in 27 hours.
It also happens on ten full mirrors, with five of ann's, four of bo's and then one of cy's, in a
region that needs 3 volunteers. Unmarked, that's ready in 27 hours, and marked, it was still stuck
after 100. NOTES.md says that one mirror keeps the old release, but not that this can block a launch.

### For the owner to decide

Each of these was seen, and follows from what README.md or NOTES.md says.

1. **An unmarked launch can get stuck too.** eu needs 1 volunteer and 100 downloads, and has two full
   mirrors as above, with bandwidths of 500 and 1,000,000. If the small one checks in first, it takes
   2.0 and the large one keeps 1.0. 2.0 then had 48 of its 100 downloads, and still did after 300
   hours. In the other order it's ready in 27.
2. **A stored source's password is still published,** in every mirror's index, until that release is
   retired. Change any such password.
3. **A stranger can use up a mirror's share without downloading.** 95 HEAD requests used up 950
   bytes with a 10-byte file, and the next downloader was passed on to the source. `GET /gaps` stayed
   empty. If the source has a password, that downloader gets 503.
4. **One damaged file can cost a region its most downloaded release,** during an urgent launch. The
   last mirror of 1.0 was told to replace it with 2.0, and not to repair it (NOTES.md's second
   question). Outside a launch, that mirror can also spend its last bandwidth on fetching a less
   popular release, and then advertise neither.
5. **Rule 9 trusts every mirror's counts.** One mirror that claimed a million downloads of 2.0 made
   the last mirror of 1.0 drop it for the next urgent release.
6. **A mirror can give up a release for an urgent one that it then can't afford to serve.** With 15
   bytes of bandwidth left, it removed 1.0, fetched 2.0, and advertised nothing.
7. **When an urgent launch ends, mirrors can all go back to the old release at once.** Two of three
   dropped 2.0, by then the most downloaded, and fetched 1.0 again. One of them then changed back, so
   2.0 had one mirror for 53 hours.
8. **Daily restarts stall a launch on full mirrors that leave out `published_expires`.** Nothing was
   removed in five days, and the mirror that was making room advertised nothing throughout.
9. **Restoring a copy of the data** brought back a revoked key, and downloads of a retired release.
10. **A clock that jumped three hours ahead** had a file removed an hour before its index expired.

### What else was tried

The cases that take hours ran as scenario tests of the real `main`, in a scratch copy. The rest used
the built server. Nothing else was wrong in:

- 35 odd sources and addresses, odd download paths and queries, bad marks, and extreme reports.
- Calls by a stranger and by a mirror, repeated idempotency keys, 20 racing copies of a report, and
  1,000 racing downloads, of which the mirror got just the 100 that it could afford.
- Kills and restarts, test/older_data, and a second server on the same data, which is refused. With a
  data file cut in half, the server logs that and starts on what's left.
- 40 random fleets over 300 hours, with and without a mark. All were given safe orders, and settled
  within 82 hours.
- 2,000 mirrors with 500 urgent releases, where a check-in took 0.1 s and a restart 1.5 s, and a
  reply of 50,000 fetches with the longest names, which took 0.7 s.

Restoring with Stet's backup tool wasn't tried.
