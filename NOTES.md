# Notes
README.md explains the terms that these rules use.

## Rules that must always hold
- **The minutes are checked first.** They go out only when every link in them works, and a fresh answer from
  the agenda shows that every item in them is public.
- **Nothing confidential is sent.** Once an item is known to be confidential, its uploads stop, and the minutes
  give away nothing about it but its number.
- **What's confidential is withdrawn or named.** At every reclassification that a run sees, the item's files
  and any minutes that show it are taken off the host, or else the report gives the link of each one that may
  remain. That holds whichever run put them there, even if an upload was canceled or its reply was lost, a
  listing failed, new minutes failed, or the run was superseded or is shutting down. The exceptions are files
  that only a listing could show: one that the packet doesn't name, and another run's upload that landed after
  the last good listing. Those get the general warning if a listing was still owed, and can go unnoticed once
  the follow-up has worked.
- **A superseded run never sends minutes again.**
- **Amending breaks no link.** It never removes a public file that the packet attaches, and removes no public
  leftover before the corrected minutes are out.
- **An amending run that exits with 0 leaves no leftover,** unless it's a preview.
- **A preview changes nothing on the host.**
- **A "See also" link leads to the very file that the other item attaches,** and never to a second copy.
- **The report never calls minutes published that the run last found missing.**

## Other rules

### The packet and the settings
- An attachment is a regular file inside the packet's folder, reached by no symbolic link. It can't share its name
  with another of its item's, or be packet.json.
- A path in `see_also` can be an earlier or a later item's, but not the item's own, and is in the list once. Its
  paragraph comes after the item's text and attachments, in the order given. The file belongs to its own item alone,
  so it stays public if only the item that points to it is withheld.
- A withheld item appears as its number and "Withheld as confidential." Its files needn't exist.
- The meeting's title and `opening` belong to no item, so they're never withheld.
- An address in the clerk's text doesn't become a link, and isn't checked.
- `DOCUMENTS_URL` can't have a query.

### The agenda
- Any classification but `public` counts as confidential.
- Each time that an item is seen to go from public to confidential is a reclassification. An answer that was
  asked for before the item's last reclassification doesn't count as seeing it public, since it may be the
  older one.
- A packet's item that the agenda doesn't list holds the minutes back. Files on the host that belong to
  such an item are reported, and not removed, unless they're leftovers and the run has `--amend`.
- A run that waits for withdrawals as it ends looks at the agenda again afterward. If that look fails,
  the report lists the files that are out, and the exit code is 4 or 3. After a second Ctrl-C, the report
  goes by the look from before the wait.

### Uploading and publishing
- If an attachment's size or modification time changes while it's being sent, or it's too busy to read, that
  attempt fails.
- The first attachment that can't be uploaded ends the publishing. Public files that were already
  uploaded stay on the host.
- When minutes that are out have to be replaced, the old ones are removed first, so for a while there
  are none. That lasts for the settling time, or longer, if a call about them went unanswered.
- An exposed attachment doesn't hold back minutes that withhold its item.
- If new minutes can't go out, the run says why at once, names any files that may be exposed, and keeps its whole
  watch. The next reclassification tries them afresh, as does a follow-up that finds confidential minutes. Failing
  that, the exit code is 1, even if the old ones are still good.
- Except in a preview, a signal has the exposed files named at once, in the progress messages.
- The work never waits for its progress to be read. The report waits up to 2 s, and any progress that's
  still unwritten is then dropped.

### Timeouts, attempts and a busy host
- A call to the agenda times out after 5 s, and one to the host after 10 s. An upload has no overall
  limit, and times out after 10 s without progress.
- An upload, a link check, the minutes and a preview's listing each get three attempts, and each look at the
  agenda three calls. Removals and other listings are repeated at each poll.
- The host is *busy* if it answers 429, or fails a call with a `Retry-After`. A 429 asks for at least 1 s, and
  no wait is longer than a minute. A removal or a listing is then repeated after that time, and not at the next
  poll. Checks of whose minutes are served wait that long too.
- A removal that a busy host refused also waits, for up to 5 s more, while the minutes, a listing or an upload's
  last attempt has been refused. A leftover waits for withdrawals in the same way.
- If only the check of a removal is refused, only the check is repeated, unless an upload could still land. Each file
  takes two calls, so 30 files take about 15 s at five calls a second.

### Removals
- A canceled upload may still land, so its file is removed at every poll until the settling time has passed, and
  only then counts as gone.
- Attachments are removed eight at a time, with the items taking turns, and newly confidential ones
  first. The minutes never wait behind them, and leftovers have eight places of their own.
- At the end of a run, the worker gives up on removals once none has been confirmed, and no file has had its
  first DELETE accepted, for the settling time, plus one poll, plus 30 s. If very many hang, it can give up
  before it has tried them all, and the report lists those too.

### Listings
- A listed file with the name of one of the packet's attachments belongs to that attachment's item, as well as to
  any that it's listed with. Any other file with no items is left alone.
- Until a run has had a listing, it *supposes* that the host holds the packet's attachments for every confidential
  item, and minutes that show all such items, even ones that the packet no longer has. While the first listing is
  only awaited, a signal or the end of the run names those files, and nothing is removed. Once it has failed,
  they're withdrawn, and new minutes still wait for a listing. So the report can name files that were never there.
- Each reclassification has the host listed again, in case a run that overlapped this one added files.
  New minutes, and the end of the run, wait up to 20 s for that. If it fails, the report has the general
  warning, and nothing is supposed but the minutes that superseded the run, and the minutes and attachments of
  an item that's confidential a second time. While it's awaited, a signal or the end of the run names those.
- With no listing at all, each item that becomes confidential has the minutes withdrawn again, even if they
  were confirmed gone before.
- A file that's being withdrawn because a listing failed has to be confirmed gone, even if a later
  listing doesn't have it.
- A run that has had no listing, and whose last look at the agenda fails, gives the general warning
  even if no item is known to be confidential.
- An item that a run has never seen as public gets no follow-up, since the wait at the start of the run covers
  it. After a signal, no reclassification gets one.
- Any listing that's asked for once a follow-up is due serves as it. One that works also clears the general
  warning of a listing that failed earlier.
- If a follow-up fails, nothing is supposed. It's repeated at each poll, until the watch is over and it has been due
  for 20 s. If it never works, or a signal comes first, the report has the general warning. New minutes don't wait
  for it. The end of a run does, and then waits for the removals.
- Confidential minutes that a follow-up finds are replaced even after the watch, unless the run is superseded, or
  is by then only waiting for removals.

### Whose minutes are served
- A page counts as a run's own from the start of its first attempt to send it, so two runs with the same page
  don't supersede each other. Its minutes have been out once they've passed a link check.
- Once they have, the run checks whose minutes are served at each poll, before it sends new ones, and before it
  removes its own. A removal waits at most 1 s for that, and skips it once a busy host has refused it twice in a
  row. A check that fails or finds no minutes supersedes nothing, and a reply whose ETag isn't a SHA-256 is a
  failed check.
- Minutes are missing if the last check found none. The run goes on watching, and doesn't resend them for this
  alone, since someone may have removed them on purpose.
- The last check of the minutes is the one that began last, of those that worked. A link check that passes
  counts as one, and so does the check of their removal. A listing doesn't.
- After a reclassification, a superseded run withdraws the other minutes if the new listing shows them with a
  confidential item, or as soon as that listing fails. Its report then says that the latest packet may need
  publishing again. Otherwise it leaves them alone, since the other run may already have replaced them.
- If an item is already confidential when a run is superseded, the host is listed again.
- While an unanswered upload of its own minutes could still land, a superseded run withdraws the minutes for
  their items without waiting for a listing, since that upload may be what's served.
- Once a superseded run has begun to withdraw the other minutes, it goes on until they're confirmed gone.
- The report also says to publish again if the run's own upload or removal of the minutes could have acted after it
  last saw the other minutes.
- When a superseded run reports what isn't confirmed to be public, it supposes that the other minutes show
  its own packet's items, as well as any that a listing gave.

### Amending
- With `--amend`, the uploads wait for the first listing to work or fail. An attachment isn't sent if the host lists
  it with just its own item, and one check of its link shows the same bytes. It's sent if that listing or check
  fails, or it changes while it's being compared. It counts as `Sent` only if the host said that it was stored.
- An attachment that's listed with another item is sent only after the settling time, and after any
  withdrawal of it. Until its link has served the new upload, it counts as that item's file too.
- Without `--amend`, such an attachment is withdrawn if the other item is confidential, even after its upload.
  That holds the minutes back, and the next run publishes it.
- A leftover is a file that's listed with at least one item before the run's first minutes are out, and is neither
  the minutes nor an attachment. It remains until this run confirms that it's gone. If it's uploaded again after
  that, it stays.
- Any run withdraws a leftover that has a confidential item, and that one gets no `Removed` line. A file that's
  withdrawn later in the run still counts as removed, sent or unchanged.
- Public leftovers are removed, confirmed and waited for as withdrawals are, but a signal ends that. A superseded
  run removes no more of them, and reports none as remaining.
- The report lists each leftover that remains, unless another of its lists names it. That makes the exit code 1
  only with `--amend`.
- Before it removes a leftover, the run checks whose minutes are served, and removals that begin together
  share one check. A check that fails doesn't hold the removal back.
- A preview doesn't settle or watch, and has no list of files that aren't confirmed to be public. After its count, it
  gives each `Not on the agenda: item ID` and each `Can't read: PATH`, whose files are left out of the plan. It has
  no plan if the agenda or the listing couldn't be had, or a signal came.
