# Meeting Packet Publisher
This command uploads a meeting's attachments to a public document host, several at a time, checks
their links, and publishes the minutes there. All the while it watches the agenda service. When an
item becomes confidential, it cancels that item's uploads, removes its files, and replaces any minutes
that show it. If it can't confirm a removal, it says which files may still be exposed. An item that's made
public again stays withheld, and all of that happens afresh if it becomes confidential once more.

## Try it
`stet build` writes tmp/main. This runs it on example/, against stand-ins for both services, and
reclassifies item 2 after the minutes are out:

    python3 test/services.py 8700 &
    sleep 1
    export AGENDA_URL=http://127.0.0.1:8700/agenda AGENDA_TOKEN=demo
    export DOCUMENTS_URL=http://127.0.0.1:8700/documents DOCUMENTS_TOKEN=demo
    (sleep 6; curl -X POST $AGENDA_URL/reclassify/2) &
    tmp/main example --settle 2s --watch 10s

A packet is a folder with a packet.json, like [the example's](example/packet.json), and the files that
it names. Progress goes to standard error, and the report to standard output.

| Option | Default | Meaning |
|-|-|-|
| `--amend` | | Send only what has changed, and remove what the packet no longer has |
| `--preview` | | With `--amend`, say what it would do, and change nothing |
| `--uploads N` | 4 | How many files to upload at once |
| `--watch TIME` | 1m | How long to go on watching the agenda once the minutes are out |
| `--poll TIME` | 2s | How often to look at the agenda, and to repeat unconfirmed removals |
| `--settle TIME` | 30s | How long the host may take to act on a call that it didn't answer |

A canceled upload may still land, so its file is removed at every poll until the settling time has
passed, and only then counts as gone. The minutes also wait that long from the start of a run, in case
an earlier run was killed with calls on their way.

If the host limits its rate, removals go at the pace that it allows, and make way for the minutes. Each file
takes two calls, so 30 files take about 15 s at five calls a second.

Another run's upload may land late too. So once the settling time has passed since an item was seen to go
from public to confidential, the host is listed once more. That's the reclassification's *follow-up*.
- Confidential files that it shows are withdrawn. Minutes among them are replaced, unless the run is superseded.
- The end of the run waits for it, and new minutes don't.
- If it fails, nothing is supposed. It's repeated at each poll, until the watch is over and it has been tried
  for 20 s. If it never works, or a signal comes first, the report has the general warning, and the exit
  code is 4 or 3.

A run whose first minutes can't be published ends without watching. Once it has said that they're
published, only a signal cuts the watch short. If new minutes can't go out, it says why at once, names
any files that may still be exposed, and goes on withdrawing. The next reclassification tries the minutes
afresh, as does a follow-up that finds confidential ones. The report and the exit code go by how things
stand at the end.

Ctrl-C, SIGTERM and SIGHUP stop the publishing, and let the withdrawals finish. A second Ctrl-C reports
at once. Running the command again also withdraws what earlier runs left.

| Exit code | Meaning |
|-|-|
| 0 | The minutes are published, and nothing confidential is known to be left on the host |
| 1 | Publishing didn't finish, the minutes have gone missing, the run was superseded or `--amend` left a leftover, and nothing known to be confidential is left |
| 2 | The packet, an option or a setting is wrong, and nothing was sent |
| 3 | **The confidential files in the report may still be exposed** |
| 4 | The agenda or the host couldn't be checked, and the report says what's in doubt |

Where several apply, 3 comes first, and then 4.

## Pointing to another item's attachment
A file can't be attached twice, but an item's `see_also` can list the attachments of earlier or later items.
Each path is written exactly as it is in that item's `attachments`.

    {"id": "3", "title": "Budget", "minutes": "Adopted.", "see_also": ["roads/quotes.txt"]}

In the minutes, each is a paragraph after the item's own text and attachments, in the order given:

    See also: quotes.txt (item 1)

- The file's name links to the same address as under its own item. Nothing more is uploaded, and the report
  and a preview count the file once. Several items may point to it.
- The file belongs to its own item alone. **If that item is withheld, the paragraph is left out.** If only
  the item that points to it is withheld, the file stays public.
- The packet is refused, with exit code 2, if a path isn't an attachment in the packet, is the item's own,
  or is in the list twice.

## Amending a packet that's already out
`--amend` makes the host match the packet. An attachment isn't sent if the host lists it with just its own
item, and its link serves the same bytes. If that listing or check fails, it's sent. Either way, its link
is checked before the minutes go out, and it's withdrawn with its item. The minutes are always sent.

A *leftover* is a file that's listed, with at least one item, before the run's first minutes go out, and is
neither the minutes nor one of the packet's attachments. Any run withdraws one that has a confidential item.
`--amend` removes the others, even if the agenda doesn't list their items.
- It begins once the run's own minutes have passed their link check, so the old minutes' links never break.
- These removals are confirmed, repeated and waited for as withdrawals are, but a signal ends them.
  Withdrawals and new minutes never wait behind them.
- A superseded run removes no more leftovers, and reports none as remaining.

The report has these lines before any warnings. `Removed` leaves out the leftovers that were withdrawn as
confidential, and a file that's withdrawn later still counts as sent or unchanged.

    Sent: 1_map.txt
    Removed: 2_advice.txt
    Unchanged attachments: 4

With or without `--amend`, the report lists each leftover that remains, unless another of its lists names it.
That changes the exit code only with `--amend`.

`--amend --preview` checks the agenda, the host and the packet's files, and ends without settling or watching.
Its report has `Would send:` and `Would remove:` lines. After the count, it gives each `Not on the agenda: item
ID` and each `Can't read: PATH`, whose files are left out of the plan. **It doesn't even withdraw.**

| A preview's exit code | Meaning |
|-|-|
| 0 | The plan is complete |
| 1 | An item isn't on the agenda, or a file can't be read |
| 2 | As above, or `--amend` wasn't given |
| 3 | **The confidential files in the report may be exposed.** This comes first |
| 4 | There's no plan, since the agenda or the listing couldn't be had, or a signal came |

## When another run publishes
Once its minutes have been out, a run checks at each poll whose minutes the host serves. If they're minutes
that it never sent, it has been *superseded*. A check that fails, or finds no minutes, doesn't count for that.
- It says so once on standard error, and never sends minutes again.
- It goes on watching until its time is up, and withdraws attachments as before.
- After a reclassification it withdraws the other run's minutes if the new listing shows them with a
  confidential item, or as soon as that listing fails. Otherwise it leaves them alone, since the other run
  may already have replaced them. While that listing is awaited, a signal or the end of the run names the
  minutes as perhaps exposed.
- Its report says that other minutes replaced its own. If it withdrew those, it says that too, and that
  the latest packet may need publishing again. Its exit code is 1, unless 3 or 4 applies.

## When the minutes go missing
If the last check of its minutes that worked found none, a run doesn't report them as published. It says this
instead, and exits with 1, unless 3 or 4 applies:

    The minutes are no longer at LINK
    The latest packet may need publishing again.

It goes on watching. It doesn't resend them for this alone, since someone may have removed them on purpose.

## When the host can't be listed
Until a run has had a listing, it supposes that the host holds minutes that show every item known to be
confidential, even one that the packet no longer has, and all of the packet's attachments for those items.
- Once a listing has failed, those files are withdrawn like any others. That can take down minutes that
  already withheld the item, and new minutes still wait for a listing.
- While the first listing is only awaited, nothing is removed on a guess. But a signal, or the end of the
  run, names those files as perhaps exposed.
- Any whose removal isn't confirmed is in the report's list, and the exit code is 3.

So without a listing, the report may name files that were never there, and can't name files that the
packet doesn't. It has a general warning for those, and the exit code is 4 if no file is listed. That
warning is also all there is for another run's upload that only a listing that failed could have shown.

## Limits that could hurt you
**Stop an old run before you start another.**
- A slow run can overwrite a later run's correction, and both then report success.
- An old watch takes down an item that's public again, because it still withholds that item.
- An old watch can't replace its minutes once another run has corrected an attachment. A reclassification
  then leaves you with no minutes.
- A run can miss another run's upload that lands after its follow-up. With `--amend`, it can take the other
  run's new file for a leftover. It can also remove or overwrite minutes that came after its last check.

**A confidential item isn't always noticed.**
- Nobody watches the agenda once the run has ended. Run the command again after a later reclassification.
  If a signal cuts the watch short, only the progress messages say so.
- A packet that's refused withdraws nothing, even if the mistake is in a confidential item.
- One malformed entry in the agenda's answer stops any reclassification from being seen, even another item's.
  The run warns that the agenda can't be checked.
- An item can be reclassified just after a check, or while the command is suspended. It's then public until
  the next poll withdraws it.
- A hard link to packet.json is published like any attachment, and it holds every item's minutes.

**You can be left without minutes.**
- A long `--poll` delays the first minutes, since they wait for the first poll after the settling time.
- A run can outlast its watch, to wait for a follow-up or a removal. If it sees a reclassification then, it
  withdraws the minutes, doesn't replace them, and exits with 1.
- If the host can't be listed while an item is confidential, the run may take down minutes that already
  withheld that item. Only the progress messages say so.
- On a host that limits its rate, uploads and minutes can use up their three attempts, and removals can take
  the calls that new minutes need. At five calls a second, with five public attachments and ten to withdraw,
  only five runs of twelve got new minutes out. The withdrawals go on regardless, and the exit code is 1.

**The host is taken on trust.** It has to act on each call within the settling time, and keep no copies of
what it removes.

## The services
Each call has its service's bearer token, except a HEAD, which follows a link as the public would.

| Service | Call | Reply |
|-|-|-|
| Agenda | `GET /meetings/M/items` | `{"items": [{"id": "1", "classification": "public"}]}` |
| Host | `GET /meetings/M` | `{"files": [{"name": "1_map.pdf", "items": ["1"]}]}`, with an empty list for a new meeting |
| Host | `PUT /meetings/M/NAME`, with the items that it discloses as `X-Items: 1,2` | 200, 201 or 204 once it's stored. An incomplete body is dropped |
| Host | `HEAD /meetings/M/NAME` | 200, with the file's SHA-256 in hex as its quoted `ETag`, or else 404 or 410 |
| Host | `DELETE /meetings/M/NAME` | 200, 204 or 404 |

The minutes are named minutes.html, and an attachment `ITEM_FILENAME`. A listed file with the name of one of the
packet's attachments belongs to that attachment's item, as well as to any that it's listed with. Any other file
with no items is left alone.

## How sure it is
The proofs are about the command's own steps, and about its *ledger*, which is its record of the confidential
items and of the files that may be on the host. A file in the ledger that has a confidential item is *exposed*.
Two gaps apply throughout:
- **Only tests compare the ledger with a host.** It can miss what another run uploads or removes. So it isn't
  proved that, after exit code 0, the minutes are there and nothing confidential is. An upload that lands
  after the follow-up is missed, and so are minutes that are taken down after the last check.
- The rules for uploading and removing are proved of the steps that do those jobs. Except in a preview, it's
  only tested that the host is sent no other request.

**Proved, of the packet and the minutes:**
- A packet is accepted only if no two attachments share a path or a name on the host, and each path in a
  `see_also` is another item's attachment, and is in that list once. That a good packet is accepted is only
  tested.
- Each version of the minutes withholds exactly the items that the ledger had as confidential when it was
  made. It's the same whatever a withheld item's title, minutes, attachments and `see_also` are.
- An item in the minutes points to just the files in its `see_also`, in the clerk's order, leaving out those of
  withheld items. Each is the very file that the other item attaches. Writing the "See also" paragraph, with
  the right address in its link, is only tested.

**Proved, of what's sent:**
- Before each attempt to send the minutes, every attachment in them has passed a link check, and the agenda has
  then listed every item that they show as public. A link passes only on a 200 whose ETag is the hash that was
  kept for that file.
- The page that's sent is made from the version that was checked, and its `X-Items` are exactly the items that
  this version shows.
- The minutes are sent only if the ledger says, after that answer from the agenda, that the run isn't
  superseded. Their hash is first noted as the run's own.
- A file is uploaded only under the name and the item of an attachment in the packet, so a pointer makes no
  second copy.
- Before each attempt to upload an attachment, a new answer from the agenda has listed its item as public, and
  the ledger has said that the item isn't confidential.
- An upload is skipped as unchanged only if the file's record has just its own item and isn't marked as
  mislabeled, and its link has passed a check against the hash that was just made of the file. Finding that
  record is only tested.
- Before each attempt to remove a file, the ledger has said that it's exposed, or is a leftover that may be
  removed.
- With `--preview`, only the preview runs. Apart from asking the agenda, its only calls are GETs and HEADs.

**Proved, of the ledger:**
- Every item that an answer from the agenda lists as anything but public becomes confidential, and stays so.
- If a later call's answer lists it as public, and one after that as confidential, that's a reclassification
  again. At that point the report counts the minutes and all of the item's attachments as exposed. That this
  lasts until a listing or their removal is only tested.
- An item that has been seen as public is owed a follow-up when it becomes confidential. A listing is noted as
  that follow-up only if it was asked for a whole settling time later. That nothing else clears what's owed is only
  tested.
- A listed file is recorded with the items that it's listed with, and with the item of the attachment that has its
  name.
- Each of the run's uploads is recorded with its items, unless the HTTP client shows that it wasn't carried
  out. One that failed counts as able to land for the settling time.
- A file stays exposed until a DELETE has succeeded, and a later HEAD has got 404 or 410. That DELETE has to
  begin after the file's last recorded upload could land. The one exception is for minutes that another run's
  are seen to have replaced for good, since a new listing then decides.
- A file that's overwritten keeps its recorded items until the new one has passed a link check. Even then it
  keeps the confidential ones. The minutes also keep the packet's items, and an attachment its own.
- A run is superseded, for good, when a check of the minutes finds a hash that isn't among its own. That takes
  a 200 with that hash as its ETag, after the ledger has the run's minutes as out. That a check does find the
  hash in such a reply is only tested.
- If an item becomes confidential in a superseded run, the report counts the minutes as exposed while a listing
  is awaited. If that listing is noted as failed, they're recorded as showing the item. When the waiting ends is
  only tested.
- Neither the minutes nor one of the packet's attachments is ever a leftover. Any other file with an item is
  one if it's listed before the ledger has the run's minutes as out. It stays one until it's confirmed gone, or
  the run is superseded.
- A leftover may be removed only while the ledger has the run as amending, not superseded, and with its
  minutes out. That those follow `--amend`, signals and the minutes' link check is only tested.
- A listing counts only once it has succeeded and all of its files are recorded. The search for earlier runs'
  files is complete only with a listing that was asked for after the first settling time.
- If an item in the packet becomes confidential before there's a listing, the report counts the minutes and all
  of that item's attachments as exposed, until they're removed or the first listing succeeds.

**Proved, of the report:**
- Its list of exposed files has the link of every file that's exposed once all work has ended, and no other.
  That list is written to standard output, or else to standard error. The items that are printed beside each
  link are only tested.
- A run that gets a signal also names the exposed files in its progress, unless it's a preview. That it does so
  at the first signal, and that those messages get written, are only tested.
- The exit code is 3 exactly when the report has an exposed file. It's never 0 if the run was superseded, or if
  the ledger ends with a follow-up owed.
- The minutes aren't reported as published if the ledger has them as missing. A poll's check that gets 404 or
  410 is noted as that, and counts unless one that began no earlier has found minutes. That nothing else undoes
  it is only tested.
- An amending run that isn't a preview exits with 0 only if the ledger ends with no leftover.

It's also proved that once the minutes have been published, a failed replacement can't end the watch with an
error. That the watch then lasts the whole time is only tested.

The proofs suppose that a link can be made for each file's name, and the command panics if one can't.
Names are checked as a packet or a listing is read, which is only tested.

**Only tested:**
- That anything happens, and how soon: publishing, watching the agenda, canceling uploads, starting and
  repeating removals, pacing them on a busy host, listing the host again after a reclassification and
  for its follow-up, replacing minutes, checking whose are served, shutting down, writing the progress, and
  naming files straight after a signal or a failed replacement.
- That a superseded run leaves the other minutes alone when nothing calls for their removal.
- The HTML and the links in it, the files' names, addresses and hashes, an attachment's bytes, the
  tokens and cache headers, and the rest of the reading of the packet and of the services' JSON.
- That an unchanged attachment is skipped, that a leftover is removed, and that a later run's file isn't
  taken for one once the minutes are out.
- That the minutes wait for earlier calls to settle, and that no more files are supposed than the rule says.
- The rest of the report: the state of the minutes, the files that aren't confirmed to be public, the
  general warning, the list of leftovers, what was sent and removed, a preview's plan, and the wording.

The tests run the whole command against fake services, with lost replies, late writes, outages, signals
and kills, and compare its report with what's left on the host. Drawn runs have up to four items with up
to three attachments and three pointers each, and some follow a killed run while the host is still unwell.
Those accept the general warning alone only in the two cases under "When the host can't be listed". Others
put a later run's minutes on the host during a long watch, or amend one drawn packet into another. More
reclassify items again and again, land another run's upload late, mislabel files, take the minutes down, or
limit the host to between 1 and 20 calls a second.

The scripts in test/ run the built command over real sockets, with 2,000 files, one of 500 MB, one that changes
as it's sent, 39,800 pointers, 2,000 leftovers, a host that limits its rate, and a standard error that nobody
reads.
