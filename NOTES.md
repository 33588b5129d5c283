# Notes

README.md explains the words that these rules use.

## Rules that must always hold
1. No mirror is told to publish an index that names a file it lacks, or has a damaged copy of.
2. No mirror is told to remove a file until every index that mentioned it has expired, even to make room for a launch or a handover.
3. Mirrors run by the same volunteer count as one toward a region's independent coverage.
4. A release, urgent or not, is announced only when every region has enough volunteers and bandwidth serving it. A mirror that's only preparing it never counts toward readiness.
5. No mirror is told to fetch more than its disk, or what's left of its monthly bandwidth, can take.
6. A release's files never change once it has been added, and its stage never goes back.
7. Only maintainers manage regions, volunteers, mirrors, releases and urgent marks, and a mirror speaks only for itself.
8. A launch never pushes a region's favorite off the last mirror that serves it, and no handover leaves the favorite unserved.
9. A downloader is sent only to a mirror that serves the announced release, or to its source.
10. Between two of a mirror's check-ins, barring a restart, it's never sent more bytes of downloads than it had left, however many people ask at once.
11. No call to a download route changes readiness or a mirror's orders, or shows a volunteer's name or contact.
12. Setting or clearing the urgent mark of a release that isn't launching changes no mirror's orders.
13. No reply to a mirror or a downloader includes an urgent mark.
14. An outage alone never makes a settled region remove or fetch a file, if its mirrors all come back within an hour of each other.
15. A mirror that keeps gaining a release's files is never treated as stuck.

## Other rules
**Who is believed**
- The service goes by the files, usage and downloads that each mirror reports. One mirror that overstates a release's downloads can make the others in its region give up other releases for it.
- Maintainers say who runs a mirror. Nobody can sign up by themselves, since one person could then pose as several.

**Assigning releases**
- A mirror is *preparing* a release if it checked in within six hours, was assigned the release then, and can afford a download of it. That includes waiting for room, but not merely keeping part of a release that it can't afford.
- It's *stuck*, and stops preparing, after 48 hours without progress. They begin at the first of its unbroken run of check-ins that assigned it the release, and again whenever it reports more intact files than at any earlier one of that run. Neither a restart nor a silence resets that time. In older data, any file counts as progress once.
- A check-in at which a mirror serves the release ends that run, as does one at which it would have but for its newest index's expiry. So a mirror that's repairing a copy is preparing it, with 48 hours and a count of files of its own.
- A mirror takes releases in this order, passing over any that doesn't fit its disk. Within each of the last three groups, higher demand comes first, and then the newer release.
  1. The favorite, if no other mirror there counts for it, and this one has it in full and can afford a download. Or if this one is taking it over (see Handovers).
  2. Launching releases that are marked urgent, the last to be added first.
  3. The favorite, if no other mirror there counts for it, and this one can't serve it yet, even for a damaged file.
  4. Launching releases for which the region's other mirrors have too few volunteers, and this one would add another. Or for which it has handed over the favorite.
  5. Others with a gap.
  6. The rest.
- Full mirrors all make room for an urgent release at their next check-in, so for about a day they advertise neither it nor what they gave up.
- An urgent mark stays until a maintainer clears it, even after the launch. A retired release keeps the one that it had.
- A release has a *gap* if the region's other mirrors have too few volunteers and this one would add another, or if they can't afford its demand. A launch that lacks only bandwidth has an ordinary gap. These aren't what `GET /gaps` lists.
- When a mirror ranks a release, it counts each other mirror that serves it once, for volunteers and for bandwidth. Which of those that are preparing it count as well depends on what it has.
  - If it lacks files, they all do. But if it's preparing the release too, it leaves out those that have never had as many files.
  - If it has them all, none does. But if it has already given the release up, it counts those that have been sent an index of it.
- A mirror doesn't give up a copy in groups 1 to 5 for a release in groups 3 to 5, if others could fill that shortage by giving up only copies that rank lower. It ranks the release as if they were already preparing it. Of mirrors that tie, the first to check in takes it.
- Each of those others must have checked in within six hours, rank the release as high, afford its fetch and a download, and in the last 30 days not have gone past its 48 hours for a release that it couldn't advertise.
- Shortages are shared out one at a time, so where several need the same mirrors, a copy can move that a perfect plan would have left in place.
- For two hours after a launch ends, a mirror whose last index had that release puts it first in group 6, if any release is short of volunteers other than its own. Those others can then change over without leaving too few copies.
- Demand is the last 30 days' downloads, as reported by the region's mirrors that are still checking in. While a release is launching, it's at least the region's `launch_downloads`.
- When a region's disks are full, a less popular release may go unadvertised there, for a day or two while mirrors make room for another, or for good if there's no room for both.
- A mirror also passes over a release whose missing files it couldn't afford along with those of the releases before it. It keeps what it has of that one if the room that's left would hold all of it.
- While another release is launching, the last mirror that can serve the favorite, or one that's taking it over, keeps the bandwidth for one download of it. It passes over any release that it could fetch only by spending that. At other times it holds nothing back, so a fetch can leave it unable to advertise that release.
- A mirror that's waiting for room has its fetch subtracted from its bandwidth only once the fetch is ordered. So a launch that's only just covered can fall short a day later, and another mirror then changes over.
- Stray files and oversized copies in a release's folder count toward its size. If it then doesn't fit, it's removed and fetched afresh.

**Handovers**
- A mirror *blocks* an upcoming release if its region could be ready for that release with it but not without it, and it lacks the disk or the bandwidth to serve that beside the favorite and its other launching ones.
- What a region could have goes by each mirror's last check-in. It counts those that have the disk for the release and aren't silent or stuck on it, with the bandwidth that fetching it would leave them.
- If just one other mirror counts for the favorite, and serves it, and blocks a release, then a mirror that doesn't block that release *takes over* the favorite. It needs the disk for it, and the bandwidth for its fetch and one download, which it holds back. The first such mirror to check in does.
- If the two block different releases, the first that tells them apart decides: urgent ones, and then the newest.
- Once the other serves the favorite, the blocking mirror puts the upcoming release in group 4, however popular the favorite is, for as long as it blocks it.

**Outages**
- A region has had an *outage* when none of its mirrors has checked in for two hours, whether or not the service was running.
- For four hours after the check-in that ends one, releases are assigned as if each mirror that hasn't come back were as it was at its last check-in, downloads included. That leaves out one that had already been silent for six hours. A mirror that has a release in full doesn't count on them for it, so one that was making room may go back to its old release, and have to wait another day.
- If another outage begins in those four hours, those mirrors are waited for once more, but not a third time.
- A mirror's first check-in ignores an outage.

**Orders**
- There's no embargo. Mirrors advertise a release as soon as they have it, even before it's announced. Only the download routes hide it until then.
- A mirror is told to fetch all of a release's missing files or none. Fetches don't count on space that the same reply frees.
- A mirror that can't afford one download of a release's largest file keeps it, but doesn't advertise it.
- A release's folder is removed whole, with any stray files in it. A folder that isn't named for a release counts as used space, and is never removed.
- A check-in ignores `idempotency-key`, so old orders are never sent again.

**Readiness**
- A region has enough capacity when `min_volunteers` volunteers serve the release there, and the bandwidth left on their mirrors that serve it covers `launch_downloads` downloads of its largest file. Traffic for other releases isn't subtracted, so that number has to allow for it, and for two launches at once.
- After a restart, or once a plain copy of the data is restored, mirrors count for what they last served, until they check in or six hours have passed since they did.
- Once a mirror has named an index that isn't on record, that number counts for nothing until it names another, even if a new index is given the same number.
- An announced release stays announced if its coverage drops.

**Downloads**
- A mirror's address and a new release's `source` have the same form. Either gets 400 if it has a user name or password, a backslash, or a malformed host or port. For a release, that comes before 409 `release_exists`.
- If a release in older data has such a source, a download of it that no mirror can take gets 503 `bad_source`.
- Addresses are compared byte for byte, so two spellings of one aren't noticed. An address outlasts a change of volunteer, region or key.
- A download is refused for the first of these that applies: an unknown or upcoming release (the same 404), a retired one even if it was never announced (410), an unknown file (404), an unknown region (400), and over ten names in `avoid` (400).
- `avoid` passes over every mirror of the volunteers who now run the named ones. Unknown and repeated names count toward the ten, and empty ones don't. An empty `region` is as if it were left out.
- Of the mirrors that can take a download, one is drawn in proportion to its bandwidth left after charges.
- A HEAD request is charged like a GET. A check-in that's refused doesn't clear a mirror's charges, and deleting the mirror does.

**Limits**
- Names and versions are 1 to 64 of `a-z 0-9 . _ + -`, beginning with a letter or a digit. A file's name may have capitals and be 128 long, but two in a release can't differ only in case.
- There can be 100 regions, 2,000 mirrors with 200 in a region, and 500 releases that aren't retired. A release has 1 to 100 files, each of 1 byte to 1 TB.
- A report can have 32 MiB, 100,000 folders, 100,000 files of up to 1 TB each, 1,000 download counts, and up to 1 PB of disk or bandwidth. One that has more, within the 32 MiB, gets 400 with a message that gives the limit, and changes nothing.
- A page of `GET /mirrors` has 1 to 200 mirrors, and 50 if no `limit` is given.
- A mirror can have 4 calls open at once, and a maintainer 4,000. Any more get 429.
