# Reviews

## 2027-01-06, at 4924e83
Three bugs. The first two need runs that overlap. I found none in `see_also`.

I ran the built command against test/services.py, with added delays and failures, and tried:
- 22 odd file names, each with a pointer to it; items that point to each other and are then reclassified;
  wrong paths; and minutes that look like HTML or like a "See also" line.
- A packet.json that's cut short, or has a BOM, a repeated key or no items. Attachments that are empty, pipes,
  folders or links, or are cut, replaced or deleted as they're sent.
- Slow uploads, late ones, 300 at once, signals, kills, outages, overlapping runs, extreme options, and
  outputs that are closed, full or shared.
- 10,000 files, which took 9 to 16 s to publish, amend, remove or withdraw.

Below, the packet is the example, and items 1, 2 and 3 are public at first. A *correction* changes item 1's
minutes.

### Bugs
**1. Confidential files stay public, with exit code 0 and no warning, if another run's upload lands late.**
- Input: run A has `--settle 10s --watch 40s`. Once its minutes are out, start run B with `--settle 10s`.
  The host takes 4 s to store B's 2_advice.txt, which is well within the settling time. As that wait begins,
  stop B, by Ctrl-C or a kill, and then make item 2 confidential.
- Right: A removes the file, names it, or at least gives the general warning and exits with 4. Rules 7 and 8
  of NOTES.md, and README.md, say that such an upload gets that warning, and exit code 0 means that "nothing
  confidential is left on the host".
- Seen: A withdraws 2_advice.txt, and B's copy lands about 2 s later. A watches for 35 s more, reports only
  "The minutes are published" and "Withheld as confidential: item 2", and exits with 0. 2_advice.txt is still
  public. B's report, after Ctrl-C, doesn't name it either.
- The same happens if B is killed while the host is storing its minutes.html. Those land on top of A's new
  minutes, so the public reads item 2 in full, with a broken link. A's report and exit code are as above.

**2. A run says that the minutes are published, and exits with 0, when there are none.**
- Input: run A has `--settle 2s --watch 20s`. A second after its minutes are out, run B publishes a correction,
  with `--amend --settle 2s --watch 25s`. Make item 2 confidential 7.5 s later, so that B sees it first, and
  answer just A's next listing with 500. B replaces its minutes, and A then withdraws those, as its rule says.
- Right: B says that its minutes are gone, and doesn't exit with 0. README.md has 0 mean "The minutes are
  published", and says that "the report and the exit code go by how things stand at the end". I take "a check
  that fails, or finds no minutes, changes nothing" to be about being superseded, and not about the report.
- Seen: the link answers 404 for the rest of B's watch. B reports "The minutes are published at" that link,
  and exits with 0. Only the older run's report says that anything is wrong. Question 2 is another way here.

**3. A long `--poll` holds the first minutes back for a whole poll.** This one is minor.
- Input: `--poll 3m --watch 0s`, with nothing confidential and both services well.
- Right: the minutes go out after the settling time of 30 s, which is the only such wait that README.md gives.
- Seen: "Waiting for the host to settle" for 180 s. With `--settle 2s --poll 1m`, it's 60 s.

### For the owner to decide
These follow the rules as they're written, but could hurt. I saw each of them.
1. **Should a run that hasn't published yet overwrite a later correction?** Both runs have `--settle 2s`. One
   of A's uploads takes 9 s. B starts 3 s after A, publishes a correction, and exits with 0. A then puts the
   uncorrected minutes out, and exits with 0. Neither says that the correction is lost.
2. **Should an old watch take down an item that's public again?** A has withheld item 2, and is still watching.
   The item is made public, and B publishes it. At its next poll, A removes B's minutes and 2_advice.txt, though
   nothing is confidential any more. There are then no minutes, and B exits with 0.
3. **Should correcting just an attachment supersede an old watch?** While A watches, B amends the bytes of
   roads/quotes.txt, and ends. Item 2 becomes confidential. A withdraws the minutes, and can't replace them,
   since "the link to roads/quotes.txt doesn't work". It exits with 1, and there are no minutes.
4. **Should a wrong `see_also` stop a withdrawal?** Item 1 points to legal/advice.txt, and the packet is out.
   Item 2 becomes confidential, so the clerk deletes it from the packet, and runs the command again. It exits
   with 2 over the pointer, as the ticket asks. The advice and the minutes stay public, and that isn't said.
5. **Should the list of files in doubt include a later run's?** While A watches, B adds 1_map.txt, and ends.
   The agenda then goes down. A exits with 4, and lists the other three files, with no hint of a fourth.
6. **Should a hard link to packet.json be refused, as a symbolic one is?** Attached under another name, it's
   published, and it holds every item's minutes.

## 2027-01-06, at e7ced8a
A second review of the same code, which looked where the first didn't. Three more bugs, numbered on from those.

I ran the built command against test/services.py, with added behavior, and tried:
- An item that's confidential twice, an attachment that's moved to a confidential item, and files on the host
  with odd names, or with the wrong items.
- A host that limits its rate, reads 50 KB a second, or answers 202, 408 or 5xx and stores the file later.
  Canceling, stopping and killing an upload whose bytes are still queued.
- Replies that are huge, empty, not JSON, redirected or trickled, or have a BOM, a null or a repeated key.
- Odd addresses and tokens, `nohup`, and suspending the command.
- 2,000 items, a withdrawal during an upload of 5 GB, and memory over a watch of 23,000 calls. All were fine.

As above, the packet is the example, and items 1, 2 and 3 are public at first.

### Bugs
**4. An item that becomes confidential a second time stays public, while the report says that it's withheld.**
No call fails or is late, and no run is stopped.
- Input: run A has `--settle 2s --watch 40s`. Once its minutes are out, make item 2 confidential, and let A
  replace them. Make item 2 public again, and publish it with run B, which has `--settle 2s --watch 1s`. Three
  seconds after B ends, make item 2 confidential again.
- Right: A withdraws 2_advice.txt and the minutes, since SPEC.md says that reclassifying an item "removes its
  files from the host". At the least, rule 8 of NOTES.md calls for their links or the general warning.
- Seen: A watches for 30 s more, says nothing, and sends no DELETE. It reports "The minutes are published" and
  "Withheld as confidential: item 2", and exits with 0. The public has 2_advice.txt, and item 2's minutes in full.
- The same files stay, against rule 9, if a correction superseded A while item 2 was first withheld, and B
  publishes that corrected packet. A then exits with 1, which means that "nothing known to be confidential is left".

**5. If the host limits its rate, a withdrawal that needs seconds takes minutes, and is then given up.**
- Input: item 2 has 30 small attachments, and the run has `--watch 2m`. The host takes 20 ms over each call,
  accepts five in each second, HEADs included, and answers the rest with 429 and `Retry-After: 1`. The packet
  is published in 37 s. Then make item 2 confidential.
- Right: the files are gone in well under a minute. The host would accept their 30 DELETEs and 30 HEADs in 12 s.
- Seen, in two runs: 12 of the files were still public after a minute. One run gave up after 190 s with nine
  still public, and the other after 400 s with one. The host had accepted 413 and 912 DELETEs, and refused 2,009
  and 3,417. Both runs did exit with 3 and a list.
- At eight calls a second, the last file went after more than 140 s. At 20, all were gone within 10 s.

**6. A withheld item's own attachment stays public, with exit code 0, unless the host lists it with that item.**
The command never stores a file that way, so this takes one that was put there by other means.
- Input: the host has 2_advice.txt, with the bytes of legal/advice.txt, and lists it with no items, or with just
  item 1. Item 2 is confidential. Run with `--amend --settle 2s --watch 1s`.
- Right: the file is withdrawn, or the report gives its link. It's "an attachment in my packet" that shows a
  confidential item, as in rule 8, and exit code 0 means that "nothing confidential is left on the host".
- Seen: the report has "Withheld as confidential: item 2", and doesn't name the file, which stays public. The
  exit code is 0. A preview, which I tried with item 1, doesn't name it either, and exits with 0.

### For the owner to decide
These follow the rules as they're written, but could hurt. I saw each of them.

7. **Should one bad entry in the agenda stop every withdrawal?** During a watch, item 3, which isn't in the
   packet, gets `"classification": null`. The same answers say that item 2 is confidential. Nothing is withdrawn.
   The run warns that the agenda can't be checked, and exits with 4.
8. **Should a long watch list the host again after an outage?** While A watches, B adds 2_x.txt, and ends. Item 2
   becomes confidential, and listings fail for 25 s. The host is then well for over 45 s, but A never asks again.
   2_x.txt stays public, and A exits with 4 and the general warning.
9. **Should the report say that good minutes were taken down on a guess?** The packet is out, and item 3, which
   it never had, is confidential. In an amending run, just the first listing answers 500, and a new attachment is
   missing from the folder. The run removes the minutes and exits with 1. Its report has only the missing file
   as a problem, and only the progress says that the minutes were withdrawn.
10. **Should a failed check of the minutes hold back a leftover's removal?** A is amending, and can't yet remove
    2_advice.txt. B publishes minutes that link to it, and exits with 0. A's next check of the minutes answers
    500, and its DELETE works. B's link is broken, and A's report doesn't say to publish again.
11. **Should an answer from the agenda expire?** Suspend the command as the last answer before the minutes is on
    its way. Make item 2 confidential, and resume 30 s later. The minutes go out with item 2 in them. The next
    look at the agenda, which came at once, withdrew them.
12. **Should the report say that a signal cut the watch short?** After a SIGHUP or SIGTERM at the start of the
    watch, the report and the exit code of 0 are just those of a whole watch. Only the progress differs.
