# Notes

## Open questions
- **Is a release number a whole number?** It's taken to be one, such as a build number, so "later"
  means larger. A report with a release such as "1.2.3" is rejected.
- **What if the waiting area has no details left to discard?** A bounded area can't hold every
  distinct list of addresses, and without its addresses a report can never find its issue. Such
  reports are counted as `ungrouped`, so the total stays exact, but no issue gets them.
- **Does a crash that came before the fix was recorded reopen the issue?** It does if it's from the
  fixing release or a later one, since it shows that the fix didn't work. So the order of reports,
  tables and fixes makes no difference to an issue's status.

## Rules that must always hold
1. Every report is counted exactly once: in an issue, as waiting, or as ungrouped.
2. The same function sequence lands in the same issue, whatever its addresses and release were, and
   different sequences never share one.
3. Discarding an example never lowers a count, and no issue's count ever goes down.
4. A fixed issue reopens for a crash from the fixing release or a later one, and for no other.
5. The waiting area never grows past its limit.
6. A table that's missing, slow or broken doesn't stop the reports of other releases.
