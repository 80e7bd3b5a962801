# Notes

## Rules that must always hold
1. The minutes go out only when every link in them works.
2. The minutes go out only when a fresh check of the agenda shows that every item in them is public.
3. Once an item is known to be confidential, its uploads stop and nothing more of it is sent.
4. A confidential item's files are taken off the host, even one whose upload finished after it was
   canceled, or whose reply was lost.
5. If a removal can't be confirmed, even during shutdown, I'm told exactly which files may still be
   exposed. With no listing, that includes the files that are only supposed to be there.
6. The minutes give away nothing about a withheld item but its number.
7. A listing that fails never keeps confidential minutes on the host. The one limit is that a listing
   that works ends the supposing, apart from a superseded run's rule in README.md and an item that's
   confidential a second time. So another run's upload that lands after the last good listing gets only
   the general warning, if a listing was still owed. Once a reclassification's follow-up has worked, such
   an upload can go unnoticed.
8. If the minutes, or an attachment in my packet, may still show an item that's known to be
   confidential, the report gives me that file's link, whichever run put it there and however this run
   ends. This has the same limit for another run's upload that lands after the last good listing.
9. A run that has been superseded, or whose new minutes have failed, still withdraws whatever becomes
   confidential during its watch, or tells me which files may still be exposed.
10. A run that has seen another run's minutes replace its own never sends minutes again.
11. Amending never removes a public file that my packet attaches, and removes no public leftover before
    my corrected minutes are out.
12. Unless it's a preview, an amending run that exits with 0 leaves no leftover.
13. A preview changes nothing on the host.
14. A "See also" link leads to the very file that the other item attaches.
15. Pointing to a file never puts a second copy on the host.
16. Every reclassification that a run sees withdraws the item's files, or tells me which may remain.
17. The report never calls minutes published that the run last found missing.

## Other rules
- Any classification but `public` counts as confidential.
- An item that has been seen as confidential stays withheld for the rest of the run, even if it's made
  public again. The next run publishes it.
- Each time that an item is seen to go from public to confidential is a reclassification, even in a
  superseded run. An answer that was asked for before the item's last reclassification doesn't count as
  seeing it public, since it may be the older one.
- After an item's second reclassification, the new listing says what's withdrawn. If it fails, the minutes
  and the packet's attachments for that item are supposed to be there, as in a run with no listing. While
  it's awaited, a signal or the end of the run names them.
- The first minutes wait for the first poll after the settling time, so a long `--poll` holds them back.
- Nobody watches the agenda once the run has ended. A later reclassification needs another run.
- A run that waits for withdrawals as it ends looks at the agenda again afterward. If that look fails,
  the report lists the files that are out, and the exit code is 4 or 3. After a second Ctrl-C, the report
  goes by the look from before the wait.
- A run that has had no listing, and whose last look at the agenda fails, gives the general warning
  even if no item is known to be confidential.
- The work never waits for its progress to be read. The report waits up to 2 s, and any progress that's
  still unwritten is then dropped.
- A withheld item appears as its number and "Withheld as confidential." Its files needn't exist.
- The meeting's title and `opening` belong to no item, so they're never withheld.
- The clerk's text is plain text, with a paragraph for each line. An address in it doesn't become a
  link, and isn't checked.
- A packet's item that the agenda doesn't list holds the minutes back. Files on the host that belong to
  such an item are reported, and not removed, unless they're leftovers and the run has `--amend`.
- `DOCUMENTS_URL` can't have a query.
- An id has only letters, digits, dots and hyphens. An attachment is a regular file inside the packet's
  folder, reached by no symbolic link. It can't be attached twice, share its name with another of its
  item's, or be packet.json.
- `see_also` is checked before the agenda is asked, so a wrong path refuses the packet even if its item is
  confidential.
- If an attachment's size or modification time changes while it's being sent, or it's too busy to read, that
  attempt fails.
- The first attachment that can't be uploaded ends the publishing. Public files that were already
  uploaded stay on the host.
- An attachment that's dropped from the packet stays on the host until its item is confidential, or a run
  has `--amend`.
- If new minutes can't be published, the exit code is 1, even if the old ones are still good.
- When minutes that are out have to be replaced, the old ones are removed first, so for a while there
  are none. That lasts for the settling time, or longer, if a call about them went unanswered.
- An exposed attachment doesn't hold back minutes that withhold its item.
- A call to the agenda times out after 5 s, and one to the host after 10 s. An upload has no overall
  limit, and times out after 10 s without progress.
- An upload, a link check and the minutes each get three attempts, and each look at the agenda three
  calls. Removals and listings are repeated at each poll.
- Attachments are removed eight at a time, with the items taking turns, and newly confidential ones
  first. The minutes never wait behind them. If very many removals hang, the run can give up before it
  has tried them all, and the report lists those too.
- The host is *busy* if it answers 429, or fails a call with a `Retry-After`. A 429 asks for at least 1 s, and
  no wait is longer than a minute. A removal or a listing is then repeated after that time, and not at the next
  poll. Checks of whose minutes are served wait that long too.
- A removal that a busy host refused also waits, for up to 5 s more, while the minutes, a listing or an upload's
  last attempt has been refused. A leftover waits for withdrawals in the same way.
- If only the check of a removal is refused, only the check is repeated, unless an upload could still land.
- At the end of a run, the worker gives up on removals once none has been confirmed, and no file has had its
  first DELETE accepted, for the settling time, plus one poll, plus 30 s.
- Each reclassification has the host listed again, in case a run that overlapped this one added files.
  New minutes, and the end of the run, wait up to 20 s for that. If it fails, the report has the general
  warning, and nothing is supposed but the minutes that superseded the run, and the files of an item that's
  confidential a second time.
- An item that a run has never seen as public gets no follow-up. The wait at the start of the run covers
  one that was already confidential.
- Any listing that's asked for once a follow-up is due serves as it. One that works also clears the general
  warning of a listing that failed earlier.
- The 20 s for which a follow-up is tried count from when it's due. The end of a run waits for that first, and
  then for the removals.
- After a signal there are no more follow-ups, even for a reclassification that's seen while the run is ending.
- A follow-up's minutes are replaced even after the watch, or after new minutes have failed. But a
  reclassification that's seen after the watch gets no new minutes itself, and once the run is only waiting for
  removals, nor does its follow-up.
- A file that's being withdrawn because a listing failed has to be confirmed gone, even if a later
  listing doesn't have it.
- With no listing, each item that becomes confidential has the minutes withdrawn again, even if they
  were confirmed gone before.
- A run's minutes have been out once they've passed a link check. A page counts as its own from the
  start of its first attempt to send it, so two runs with the same page don't supersede each other.
- Besides each poll, a run checks whose minutes are served before it sends new ones, and before it removes
  its own. A removal waits at most 1 s for that, and skips it once a busy host has refused it twice in a
  row. A reply whose ETag isn't a SHA-256 is a failed check.
- The last check of the minutes is the one that began last, of those that worked. A link check that passes
  counts as one, and so does the check of their removal. A listing doesn't.
- If an item is already confidential when a run is superseded, the host is listed again.
- While an unanswered upload of its own minutes could still land, a superseded run withdraws the minutes for
  their items without waiting for a listing, since rule 4 comes first.
- Once a superseded run has begun to withdraw the other minutes, it goes on until they're confirmed gone.
- If a superseded run's upload or removal of the minutes could have acted after it last saw the other
  minutes, its report says that the latest packet may need publishing again.
- When a superseded run reports what isn't confirmed to be public, it supposes that the other minutes show
  its own packet's items, as well as any that a listing gave.
- A file is a leftover if any listing shows it before the run's first minutes have passed their link check.
  It then remains until this run confirms that it's gone. If it's uploaded again after that, it stays.
- A leftover that was removed while public keeps its `Removed` line, even if its item becomes confidential
  later in the run.
- Leftovers are removed eight at a time, apart from the withdrawals. Before each, the run checks whose
  minutes are served, and those that begin together share one check. A check that fails doesn't hold the
  removal back.
- With `--amend`, the uploads wait for the first listing to work or fail. An attachment gets one check, and
  is sent if it changes while it's being compared.
- An upload counts as `Sent` only if the host said that it was stored.
- With `--amend`, an attachment that's listed with another item is sent only after the settling time, and
  after any withdrawal of it. Until its link has served the new upload, it counts as that item's file too.
- Without `--amend`, such an attachment is withdrawn if the other item is confidential, even after its upload.
  That holds the minutes back, and the next run publishes it.
- A preview makes three attempts at the listing.
- A preview has no list of files that aren't confirmed to be public.
