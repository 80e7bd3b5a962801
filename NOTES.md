# Notes

## Open questions
- **How long can the host take to act on a call that got no answer?** The worker supposes 30 seconds
  (`--settle`). If the real host can take longer, a straggler could land after its removal was
  confirmed.
- **Who watches the agenda once the worker has ended?** Nobody. It watches for a minute after it
  publishes (`--watch`). To act on a later reclassification, the clerk runs it again.
- **Are a confidential item's title and minutes confidential too?** The worker supposes so, and shows
  only its number.

## Rules that must always hold
1. The minutes go out only when every link in them works.
2. The minutes go out only when a fresh check of the agenda shows that every item in them is public.
3. Once an item is known to be confidential, its uploads stop and nothing more of it is sent.
4. A confidential item's files are taken off the host, even one whose upload finished after it was
   canceled, or whose reply was lost.
5. If a removal can't be confirmed, even during shutdown, I'm told exactly which files may still be
   exposed.
6. The minutes give away nothing about a withheld item but its number.
7. A listing that fails never keeps confidential minutes on the host.
8. If the minutes, or an attachment in my packet, may still show an item that's known to be
   confidential, the report gives me that file's link, whichever run put it there and however this run
   ends.

## Other rules
- Any classification but `public` counts as confidential.
- An item that has been seen as confidential stays withheld for the rest of the run, even if it's made
  public again. The next run publishes it.
- A withheld item appears as its number and "Withheld as confidential." Its files needn't exist.
- The meeting's title and `opening` belong to no item, so they're never withheld.
- The clerk's text is plain text, with a paragraph for each line. An address in it doesn't become a
  link, and isn't checked.
- A packet's item that the agenda doesn't list holds the minutes back. Files on the host that belong to
  such an item are reported, and not removed.
- An id has only letters, digits, dots and hyphens. An attachment is a regular file inside the packet's
  folder, reached by no symbolic link. It can't be attached twice, share its name with another of its
  item's, or be packet.json.
- The first attachment that can't be uploaded ends the publishing. Public files that were already
  uploaded stay on the host.
- An attachment that's dropped from the packet stays on the host until its item is confidential.
- When minutes that are out have to be replaced, the old ones are removed first, so for a while there
  are none. That lasts for the settling time, or longer, if a call about them went unanswered.
- An exposed attachment doesn't hold back minutes that withhold its item.
- A call to the agenda times out after 5 s, and one to the host after 10 s. An upload has no overall
  limit, and times out after 10 s without progress.
- An upload, a link check and the minutes each get three attempts, and each look at the agenda three
  calls. Removals and listings are repeated at each poll.
- At the end of a run, the worker gives up on removals once none has been confirmed for the settling
  time, plus one poll, plus 30 s.
- A file that's being withdrawn because a listing failed has to be confirmed gone, even if a later
  listing doesn't have it.
- With no listing, each item that becomes confidential has the minutes withdrawn again, even if they
  were confirmed gone before.
