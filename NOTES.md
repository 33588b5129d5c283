# Notes

## Open questions
SPEC.md is a brief, so each of these was decided here. The owner may want another answer.

- **What is "enough capacity"?** Maintainers give each region a number of independent volunteers and a number of downloads that they expect at a launch. The bandwidth left on the mirrors that serve the release has to cover that many downloads of its largest file. Traffic for other releases isn't subtracted, so the number has to allow for it, and for two launches at once.
- **How long is an index valid?** 24 hours. Its files stay one hour longer, for slow clocks and downloads that have begun.
- **Who says that two mirrors have the same volunteer?** A maintainer, who registers both. Nobody can sign up by themselves, since one person could then pose as several.
- **May a release be downloaded before it's announced?** Yes. Mirrors advertise it as soon as they have it, and readiness is measured by that. So there's no embargo for a security release.
- **Are mirrors believed?** Yes. The service never calls a mirror, so it goes by the files, usage and downloads that each one reports.

## Rules that must always hold
1. No mirror is told to publish an index that names a file it lacks, or has a damaged copy of.
2. No mirror is told to remove a file until every index that mentioned it has expired.
3. Mirrors run by the same volunteer count as one toward a region's independent coverage.
4. A release is announced only when every region has enough volunteers and bandwidth serving it.
5. No mirror is told to fetch more than its disk, or what's left of its monthly bandwidth, can take.
6. A release's files never change once it has been added.
7. Only maintainers manage regions, volunteers, mirrors and releases, and a mirror speaks only for itself.
