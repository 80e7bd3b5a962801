# Reviews

## 2027-01-06, at 4924e83
Three bugs. The first two need runs that overlap. I found none in `see_also`.

I ran the built command against test/services.py, with added delays and failures, and tried:
- 22 odd file names, each with a pointer to it; items that point to each other and are then reclassified;
  wrong paths; and minutes that look like HTML or like a "See also" line.
- A packet.json that's cut short, or has a BOM, a repeated key or no items. Attachments that are empty, pipes,
  folders or links, or are cut, replaced or deleted as they're sent.
- Slow uploads, late ones, 300 at once, signals, kills, outages, overlapping runs, extreme options, and
  outputs that are closed, full or shared.
- 10,000 files, which took 9 to 16 s to publish, amend, remove or withdraw.

Below, the packet is the example, and items 1, 2 and 3 are public at first. A *correction* changes item 1's
minutes.

### Bugs
**1. Confidential files stay public, with exit code 0 and no warning, if another run's upload lands late.**
- Input: run A has `--settle 10s --watch 40s`. Once its minutes are out, start run B with `--settle 10s`.
  The host takes 4 s to store B's 2_advice.txt, which is well within the settling time. As that wait begins,
  stop B, by Ctrl-C or a kill, and then make item 2 confidential.
- Right: A removes the file, names it, or at least gives the general warning and exits with 4. Rules 7 and 8
  of NOTES.md, and README.md, say that such an upload gets that warning, and exit code 0 means that "nothing
  confidential is left on the host".
- Seen: A withdraws 2_advice.txt, and B's copy lands about 2 s later. A watches for 35 s more, reports only
  "The minutes are published" and "Withheld as confidential: item 2", and exits with 0. 2_advice.txt is still
  public. B's report, after Ctrl-C, doesn't name it either.
- The same happens if B is killed while the host is storing its minutes.html. Those land on top of A's new
  minutes, so the public reads item 2 in full, with a broken link. A's report and exit code are as above.

**2. A run says that the minutes are published, and exits with 0, when there are none.**
- Input: run A has `--settle 2s --watch 20s`. A second after its minutes are out, run B publishes a correction,
  with `--amend --settle 2s --watch 25s`. Make item 2 confidential 7.5 s later, so that B sees it first, and
  answer just A's next listing with 500. B replaces its minutes, and A then withdraws those, as its rule says.
- Right: B says that its minutes are gone, and doesn't exit with 0. README.md has 0 mean "The minutes are
  published", and says that "the report and the exit code go by how things stand at the end". I take "a check
  that fails, or finds no minutes, changes nothing" to be about being superseded, and not about the report.
- Seen: the link answers 404 for the rest of B's watch. B reports "The minutes are published at" that link,
  and exits with 0. Only the older run's report says that anything is wrong. Question 2 is another way here.

**3. A long `--poll` holds the first minutes back for a whole poll.** This one is minor.
- Input: `--poll 3m --watch 0s`, with nothing confidential and both services well.
- Right: the minutes go out after the settling time of 30 s, which is the only such wait that README.md gives.
- Seen: "Waiting for the host to settle" for 180 s. With `--settle 2s --poll 1m`, it's 60 s.

### For the owner to decide
These follow the rules as they're written, but could hurt. I saw each of them.
1. **Should a run that hasn't published yet overwrite a later correction?** Both runs have `--settle 2s`. One
   of A's uploads takes 9 s. B starts 3 s after A, publishes a correction, and exits with 0. A then puts the
   uncorrected minutes out, and exits with 0. Neither says that the correction is lost.
2. **Should an old watch take down an item that's public again?** A has withheld item 2, and is still watching.
   The item is made public, and B publishes it. At its next poll, A removes B's minutes and 2_advice.txt, though
   nothing is confidential any more. There are then no minutes, and B exits with 0.
3. **Should correcting just an attachment supersede an old watch?** While A watches, B amends the bytes of
   roads/quotes.txt, and ends. Item 2 becomes confidential. A withdraws the minutes, and can't replace them,
   since "the link to roads/quotes.txt doesn't work". It exits with 1, and there are no minutes.
4. **Should a wrong `see_also` stop a withdrawal?** Item 1 points to legal/advice.txt, and the packet is out.
   Item 2 becomes confidential, so the clerk deletes it from the packet, and runs the command again. It exits
   with 2 over the pointer, as the ticket asks. The advice and the minutes stay public, and that isn't said.
5. **Should the list of files in doubt include a later run's?** While A watches, B adds 1_map.txt, and ends.
   The agenda then goes down. A exits with 4, and lists the other three files, with no hint of a fourth.
6. **Should a hard link to packet.json be refused, as a symbolic one is?** Attached under another name, it's
   published, and it holds every item's minutes.
