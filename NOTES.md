# Notes

## Open questions
SPEC.md is a brief, so each of these was decided here. The owner may want another answer.

- **Should `published_expires` be required?** The server can't tell a restart from a restored copy of its data. So to keep rule 2, a mirror that leaves that field out removes nothing for 25 hours after each start. If the server restarts daily, such a mirror never frees any space. Requiring the field would end that, but would refuse mirrors that don't send it yet.
- **Should an upcoming release outrank extra copies of a popular one?** It doesn't while the popular one's last 30 days of downloads are more than `launch_downloads`, and more than the region's other mirrors can still afford. If disks are full, the new release may then get no mirror, and can't be announced. Putting it first would take bandwidth from the release that people are using.
- **Should a restart reset readiness?** It doesn't, so after a plain copy of the data is restored, mirrors count for what they served then, until they check in or six hours have passed since. A reset would block announcements for about an hour after every start.
- **What is "enough capacity"?** Maintainers give each region a number of independent volunteers and a number of downloads that they expect at a launch. The bandwidth left on the mirrors that serve the release has to cover that many downloads of its largest file. Traffic for other releases isn't subtracted, so the number has to allow for it, and for two launches at once.
- **How long is an index valid?** 24 hours. Its files stay one hour longer, for slow clocks and downloads that have begun.
- **Who says that two mirrors have the same volunteer?** A maintainer, who registers both. Nobody can sign up by themselves, since one person could then pose as several.
- **May a release be downloaded before it's announced?** Yes. Mirrors advertise it as soon as they have it, and readiness is measured by that. So there's no embargo for a security release.
- **Are mirrors believed?** Yes. The service never calls a mirror, so it goes by the files, usage and downloads that each one reports. One mirror that overstates a release's downloads can make the others in its region give up other releases for it.
- **Is the server's clock believed?** Yes. If it's more than an hour fast, files may be removed early, which breaks rule 2. Each removal could carry a time for the mirror to check against its own clock, but every mirror would have to change.

## Rules that must always hold
1. No mirror is told to publish an index that names a file it lacks, or has a damaged copy of.
2. No mirror is told to remove a file until every index that mentioned it has expired.
3. Mirrors run by the same volunteer count as one toward a region's independent coverage.
4. A release is announced only when every region has enough volunteers and bandwidth serving it.
5. No mirror is told to fetch more than its disk, or what's left of its monthly bandwidth, can take.
6. A release's files never change once it has been added, and its stage never goes back.
7. Only maintainers manage regions, volunteers, mirrors and releases, and a mirror speaks only for itself.

## Other rules
**Assigning releases**
- A mirror takes releases in this order, passing over any that doesn't fit its disk: the region's most downloaded announced release if no other mirror there serves it, then those with a gap, then the rest. Within each group, higher demand comes first, and then the newer release.
- A release has a gap if the region's other mirrors have too few volunteers and this one would add another, or if they can't afford its demand.
- Demand is the last 30 days' downloads, as reported by the region's mirrors that are still checking in. Until a week after a release is announced, it's at least the region's `launch_downloads`.
- When a region's disks are full, a less popular release may go unadvertised there, for a day or two while mirrors make room for another, or for good if there's no room for both.
- A mirror also passes over a release whose missing files it couldn't afford along with those of the releases before it. It keeps what it has of that one if the room that's left would hold all of it.
- Stray files and oversized copies in a release's folder count toward its size. If it then doesn't fit, it's removed and fetched afresh.

**Orders**
- A release is fetched and advertised whole. Fetches count against the mirror's bandwidth, and don't count on space that the same reply frees.
- A mirror that can't afford one download of a release's largest file keeps it, but doesn't advertise it.
- A release's folder is removed whole, with any stray files in it. A folder that isn't named for a release counts as used space, and is never removed.
- Nothing is removed for 25 hours after a mirror's first check-in, after it reports serving an index that isn't on record, or after it stops naming any. A restored backup may have forgotten the indexes that it published.
- Nor is anything removed for 25 hours after the server starts, once a mirror has checked in without giving the number and the expiry of an index that's on record.
- A check-in ignores `idempotency-key`, so old orders are never sent again.

**Readiness**
- A mirror counts for a release if it checked in within six hours, the release is in both the unexpired index that it says it's serving and the last one it was sent, and it can afford a download.
- Once a mirror has named an index that isn't on record, that number counts for nothing until it names another, even if a new index is given the same number.
- With no regions, no release is ready.
- An announced release stays announced if its coverage drops. Retiring is final.

**Limits**
- Names and versions are 1 to 64 of `a-z 0-9 . _ + -`, beginning with a letter or a digit. A file's name may have capitals and be 128 long, but two in a release can't differ only in case.
- There can be 100 regions, 2,000 mirrors with 200 in a region, and 500 releases that aren't retired. A release has 1 to 100 files, each of 1 byte to 1 TB.
- A report can have 32 MiB, 100,000 files of up to 1 TB each, 1,000 download counts, and up to 1 PB of disk or bandwidth.
- A mirror can have 4 calls open at once, and a maintainer 4,000. Any more get 429.
