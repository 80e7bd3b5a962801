# Notes
README.md explains the terms that these rules use.

## Rules that must always hold
- **The minutes are checked first.** They go out only when every link in them works, and a fresh answer from
  the agenda shows that every item in them is public.
- **Nothing confidential is sent.** Once an item is known to be confidential, its uploads stop, and the minutes
  give away nothing about it but its number.
- **What's confidential is withdrawn or named.** At every reclassification that a run sees, the item's files
  and any minutes that show it are taken off the host, or else the report gives the link of each one that may
  remain. That holds whichever run put them there, even if an upload was canceled or its reply was lost, a
  listing failed, new minutes failed, or the run was superseded or is shutting down. The exceptions are files
  that only a listing could show: one that the packet doesn't name, and another run's upload that landed after
  the last good listing. Those get the general warning if a listing was still owed, and can go unnoticed once
  the follow-up has worked.
- **A superseded run never sends minutes again.**
- **Amending breaks no link.** It never removes a public file that the packet attaches, and removes no public
  leftover before the corrected minutes are out.
- **An amending run that exits with 0 leaves no leftover,** unless it's a preview.
- **A preview changes nothing on the host.**
- **A "See also" link leads to the very file that the other item attaches,** and never to a second copy.
- **The report never calls minutes published that the run last found missing.**

## Other rules

### The packet and the settings
- An id has only letters, digits, dots and hyphens. An attachment is a regular file inside the packet's
  folder, reached by no symbolic link. It can't share its name with another of its item's, or be packet.json.
- A withheld item appears as its number and "Withheld as confidential." Its files needn't exist.
- The meeting's title and `opening` belong to no item, so they're never withheld.
- The clerk's text is plain text, with a paragraph for each line. An address in it doesn't become a
  link, and isn't checked.
- `DOCUMENTS_URL` can't have a query.

### The agenda
- Any classification but `public` counts as confidential.
- Each time that an item is seen to go from public to confidential is a reclassification. An answer that was
  asked for before the item's last reclassification doesn't count as seeing it public, since it may be the
  older one.
- A packet's item that the agenda doesn't list holds the minutes back. Files on the host that belong to
  such an item are reported, and not removed, unless they're leftovers and the run has `--amend`.
- A run that waits for withdrawals as it ends looks at the agenda again afterward. If that look fails,
  the report lists the files that are out, and the exit code is 4 or 3. After a second Ctrl-C, the report
  goes by the look from before the wait.

### Uploading and publishing
- If an attachment's size or modification time changes while it's being sent, or it's too busy to read, that
  attempt fails.
- The first attachment that can't be uploaded ends the publishing. Public files that were already
  uploaded stay on the host.
- When minutes that are out have to be replaced, the old ones are removed first, so for a while there
  are none. That lasts for the settling time, or longer, if a call about them went unanswered.
- An exposed attachment doesn't hold back minutes that withhold its item.
- If new minutes can't be published, the exit code is 1, even if the old ones are still good.
- The work never waits for its progress to be read. The report waits up to 2 s, and any progress that's
  still unwritten is then dropped.

### Timeouts, attempts and a busy host
- A call to the agenda times out after 5 s, and one to the host after 10 s. An upload has no overall
  limit, and times out after 10 s without progress.
- An upload, a link check, the minutes and a preview's listing each get three attempts, and each look at the
  agenda three calls. Removals and other listings are repeated at each poll.
- The host is *busy* if it answers 429, or fails a call with a `Retry-After`. A 429 asks for at least 1 s, and
  no wait is longer than a minute. A removal or a listing is then repeated after that time, and not at the next
  poll. Checks of whose minutes are served wait that long too.
- A removal that a busy host refused also waits, for up to 5 s more, while the minutes, a listing or an upload's
  last attempt has been refused. A leftover waits for withdrawals in the same way.
- If only the check of a removal is refused, only the check is repeated, unless an upload could still land.

### Removals
- Attachments are removed eight at a time, with the items taking turns, and newly confidential ones
  first. The minutes never wait behind them, and leftovers have eight places of their own.
- At the end of a run, the worker gives up on removals once none has been confirmed, and no file has had its
  first DELETE accepted, for the settling time, plus one poll, plus 30 s. If very many hang, it can give up
  before it has tried them all, and the report lists those too.

### Listings
- Each reclassification has the host listed again, in case a run that overlapped this one added files.
  New minutes, and the end of the run, wait up to 20 s for that. If it fails, the report has the general
  warning, and nothing is supposed but the minutes that superseded the run, and the minutes and attachments of
  an item that's confidential a second time. While it's awaited, a signal or the end of the run names those.
- With no listing at all, each item that becomes confidential has the minutes withdrawn again, even if they
  were confirmed gone before.
- A file that's being withdrawn because a listing failed has to be confirmed gone, even if a later
  listing doesn't have it.
- A run that has had no listing, and whose last look at the agenda fails, gives the general warning
  even if no item is known to be confidential.
- An item that a run has never seen as public gets no follow-up, since the wait at the start of the run covers
  it. After a signal, no reclassification gets one.
- Any listing that's asked for once a follow-up is due serves as it. One that works also clears the general
  warning of a listing that failed earlier.
- The 20 s for which a follow-up is tried count from when it's due. The end of a run waits for that first, and
  then for the removals.
- Confidential minutes that a follow-up finds are replaced even after the watch, unless the run is by then
  only waiting for removals.

### Whose minutes are served
- A run's minutes have been out once they've passed a link check. A page counts as its own from the
  start of its first attempt to send it, so two runs with the same page don't supersede each other.
- Besides each poll, a run checks whose minutes are served before it sends new ones, and before it removes
  its own. A removal waits at most 1 s for that, and skips it once a busy host has refused it twice in a
  row. A reply whose ETag isn't a SHA-256 is a failed check.
- The last check of the minutes is the one that began last, of those that worked. A link check that passes
  counts as one, and so does the check of their removal. A listing doesn't.
- If an item is already confidential when a run is superseded, the host is listed again.
- While an unanswered upload of its own minutes could still land, a superseded run withdraws the minutes for
  their items without waiting for a listing, since that upload may be what's served.
- Once a superseded run has begun to withdraw the other minutes, it goes on until they're confirmed gone.
- If a superseded run's upload or removal of the minutes could have acted after it last saw the other
  minutes, its report says that the latest packet may need publishing again.
- When a superseded run reports what isn't confirmed to be public, it supposes that the other minutes show
  its own packet's items, as well as any that a listing gave.

### Amending
- With `--amend`, the uploads wait for the first listing to work or fail. An attachment gets one check, and
  is sent if it changes while it's being compared. It counts as `Sent` only if the host said that it was stored.
- An attachment that's listed with another item is sent only after the settling time, and after any
  withdrawal of it. Until its link has served the new upload, it counts as that item's file too.
- Without `--amend`, such an attachment is withdrawn if the other item is confidential, even after its upload.
  That holds the minutes back, and the next run publishes it.
- A leftover remains until this run confirms that it's gone. If it's uploaded again after that, it stays. One
  that was removed while public keeps its `Removed` line, even if its item becomes confidential later.
- Before it removes a leftover, the run checks whose minutes are served, and removals that begin together
  share one check. A check that fails doesn't hold the removal back.
- A preview has no list of files that aren't confirmed to be public.
