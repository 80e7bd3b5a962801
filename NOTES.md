# Notes

## Open questions
- **Should the supposing go on until there's a listing from after the settling time?** Today any
  listing ends it, since the owner asked that nothing change when the first one succeeds. That leaves
  one gap in rules 7 and 8. A killed run's upload can land just after that listing. If every later
  listing fails, or a second Ctrl-C comes before the next, the file isn't removed or named, and there's
  only the general warning, with exit code 4 (or 3, if other files are listed). Closing the gap would
  name files on a guess whenever a run with a confidential item is cut short in its first 30 s, and take
  down good minutes whenever a listing fails in that time. A middle way is to name those files without
  removing them. The same gap applies to an overlapping run's files, if the listing that follows a
  reclassification fails.
- **Should a run leave a later run's minutes alone?** Today a run that's watching sends its own packet's
  minutes again after any reclassification, even of an item that it doesn't have. That undoes a
  correction that a later run has published. It could stop and say so instead.

## Rules that must always hold
1. The minutes go out only when every link in them works.
2. The minutes go out only when a fresh check of the agenda shows that every item in them is public.
3. Once an item is known to be confidential, its uploads stop and nothing more of it is sent.
4. A confidential item's files are taken off the host, even one whose upload finished after it was
   canceled, or whose reply was lost.
5. If a removal can't be confirmed, even during shutdown, I'm told exactly which files may still be
   exposed. With no listing, that includes the files that are only supposed to be there.
6. The minutes give away nothing about a withheld item but its number.
7. A listing that fails never keeps confidential minutes on the host.
8. If the minutes, or an attachment in my packet, may still show an item that's known to be
   confidential, the report gives me that file's link, whichever run put it there and however this run
   ends.
9. A run whose new minutes have failed still withdraws whatever becomes confidential during its watch, or
   tells me which files may still be exposed.

## Other rules
- Any classification but `public` counts as confidential.
- An item that has been seen as confidential stays withheld for the rest of the run, even if it's made
  public again. The next run publishes it.
- Nobody watches the agenda once the run has ended. A later reclassification needs another run.
- A run that waits for withdrawals as it ends looks at the agenda again afterward. If that look fails,
  the report lists the files that are out, and the exit code is 4 or 3. After a second Ctrl-C, the report
  goes by the look from before the wait.
- A run that has had no listing, and whose last look at the agenda fails, gives the general warning
  even if no item is known to be confidential.
- The work never waits for its progress to be read. The report waits up to 2 s, and any progress that's
  still unwritten is then dropped.
- A withheld item appears as its number and "Withheld as confidential." Its files needn't exist.
- The meeting's title and `opening` belong to no item, so they're never withheld.
- The clerk's text is plain text, with a paragraph for each line. An address in it doesn't become a
  link, and isn't checked.
- A packet's item that the agenda doesn't list holds the minutes back. Files on the host that belong to
  such an item are reported, and not removed.
- `DOCUMENTS_URL` can't have a query.
- An id has only letters, digits, dots and hyphens. An attachment is a regular file inside the packet's
  folder, reached by no symbolic link. It can't be attached twice, share its name with another of its
  item's, or be packet.json.
- If an attachment's size or modification time changes while it's being sent, that attempt fails.
- The first attachment that can't be uploaded ends the publishing. Public files that were already
  uploaded stay on the host.
- An attachment that's dropped from the packet stays on the host until its item is confidential.
- When minutes that are out have to be replaced, the old ones are removed first, so for a while there
  are none. That lasts for the settling time, or longer, if a call about them went unanswered.
- If the latest try at new minutes failed, the exit code isn't 0, even where the old ones showed nothing
  confidential and are still out. The report then says that minutes may be at their link.
- An exposed attachment doesn't hold back minutes that withhold its item.
- A call to the agenda times out after 5 s, and one to the host after 10 s. An upload has no overall
  limit, and times out after 10 s without progress.
- An upload, a link check and the minutes each get three attempts, and each look at the agenda three
  calls. Removals and listings are repeated at each poll.
- Attachments are removed eight at a time, with the items taking turns, and newly confidential ones
  first. The minutes never wait behind them. If very many removals hang, the run can give up before it
  has tried them all, and the report lists those too.
- At the end of a run, the worker gives up on removals once none has been confirmed for the settling
  time, plus one poll, plus 30 s.
- Each reclassification has the host listed again, in case a run that overlapped this one added files.
  New minutes, and the end of the run, wait up to 20 s for that. If it fails, nothing is supposed, and the
  report has the general warning.
- A file that's being withdrawn because a listing failed has to be confirmed gone, even if a later
  listing doesn't have it.
- With no listing, each item that becomes confidential has the minutes withdrawn again, even if they
  were confirmed gone before.
