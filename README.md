# Meeting Packet Publisher
This command lets a town clerk publish a meeting's minutes and attachments without leaving anything
confidential on the web. It works with two services. The *host* is the public site that serves the files.
The *agenda* says whether each of the meeting's items is public or confidential, and that can change at any
moment.

The command uploads the attachments, checks that their links work, and then publishes the minutes. If an item
becomes confidential, it takes that item's files off the host and replaces the minutes. If it can't be sure
that a file is gone, it gives you the file's link.

## Write a packet
A *packet* is a folder that holds the attachments and a file named packet.json. This one is in example/:

    {
      "meeting": "council-2027-01-05",
      "title": "Town Council, 5 January 2027",
      "opening": "Present: Mayor Okafor, and Councillors Lindqvist and Patel.\nThe meeting opened at 7 p.m.",
      "items": [
        {
          "id": "1",
          "title": "Resurfacing Mill Lane",
          "minutes": "The engineer presented two quotes.\nThe lower one was accepted, 3 to 0.",
          "attachments": ["roads/quotes.txt"]
        },
        {
          "id": "2",
          "title": "Boundary dispute at the quarry",
          "minutes": "The council agreed to offer a settlement.",
          "attachments": ["legal/advice.txt"]
        }
      ]
    }

| Field | What it holds |
|-|-|
| `meeting` | The meeting's id, as the agenda has it |
| `title` | The heading of the minutes |
| `opening` | Optional text that comes before the items |
| `items` | The items, in the order that the minutes show them |
| An item's `id` | Its id on the agenda, which no other item in the packet has |
| An item's `title` and `minutes` | Its heading, and the record of it |
| An item's `attachments` | An optional list of paths inside the folder. A file can be attached only once |
| An item's `see_also` | An optional list of other items' attachments, with each path written just as it is there |

An id has letters, digits, dots and hyphens, and begins with a letter or a digit. Text is plain, and each line
becomes a paragraph. Each path in `see_also` becomes a link such as "See also: quotes.txt (item 1)", which is
left out if item 1 is confidential. The command refuses a packet that has a missing or unknown field or a
wrong `see_also`, and says what's wrong.

## Publish it
Four settings give the services' addresses and tokens. Run this from the project's folder to publish the
example to stand-ins for both. It makes item 2 confidential once the minutes are out.

    stet build
    python3 test/services.py 8700 &
    stand_ins=$!
    sleep 1
    export AGENDA_URL=http://127.0.0.1:8700/agenda AGENDA_TOKEN=demo
    export DOCUMENTS_URL=http://127.0.0.1:8700/documents DOCUMENTS_TOKEN=demo
    (sleep 6; curl -s -X POST $AGENDA_URL/reclassify/2) &
    tmp/main example --settle 2s --watch 10s
    kill $stand_ins

Progress messages go to standard error. At the end, the *report* goes to standard output:

    The minutes are published at http://127.0.0.1:8700/documents/meetings/council-2027-01-05/minutes.html
    Withheld as confidential: item 2

A run goes through these steps:
1. It uploads the attachments of the public items.
2. It waits out the *settling time*, which is how long the host may take to act on a call that it didn't
   answer. An earlier run may have been killed with such calls on their way.
3. It checks every link, asks the agenda again, and publishes the minutes. A confidential item is *withheld*,
   so the minutes give only its number. If these first minutes can't go out, the run ends.
4. It goes on watching the agenda for a while, which is called the *watch*.

Throughout, it looks at the agenda at regular intervals, called *polls*. An item's change from public to
confidential is a *reclassification*. The run then cancels the item's uploads and *withdraws* its files, which
means that it deletes them and checks that they're gone. It replaces any minutes that show the item. The item
stays withheld for the rest of the run, even if it's made public again.

A run also asks the host for a *listing* of the meeting's files, so that it can withdraw what other runs have
put there. It does that at the start and after each reclassification. It asks again a settling time after the
reclassification, in case an upload landed late, and that listing is the *follow-up*.

| Option | Default | Meaning |
|-|-|-|
| `--watch TIME` | 1m | How long the watch lasts |
| `--poll TIME` | 2s | The time between polls, and between attempts at a removal |
| `--settle TIME` | 30s | The settling time |
| `--uploads N` | 4 | How many files to upload at once |
| `--amend` | | Send only what has changed, and remove what the packet no longer has |
| `--preview` | | With `--amend`, say what it would do, and change nothing |

Ctrl-C, SIGTERM or SIGHUP stops the publishing, and lets the withdrawals finish. A second Ctrl-C gives the
report at once.

## Read the report
The report and the exit code say how things stand at the end. A confidential file that may still be on the host
is *exposed*, and the report lists its link under "These confidential files MAY STILL BE EXPOSED". Run the command
again, or remove those files by hand.

If the run lacks a listing that it needed, there may be files that it can't name. The report then has this line,
which is called the *general warning*:

    An earlier run may have left confidential minutes or files on the host: REASON

If a run finds that another run's minutes have replaced its own, it's *superseded*. It says so and sends no more
minutes, but it still withdraws whatever becomes confidential, including the other run's minutes. If someone has
taken the minutes down, the report says "The minutes are no longer at LINK".

| Exit code | Meaning |
|-|-|
| 0 | The minutes are published, and nothing confidential is known to be left on the host |
| 1 | Publishing or amending didn't finish, the minutes are missing, or the run was superseded |
| 2 | The packet, an option or a setting is wrong, and nothing was sent |
| 3 | **The confidential files in the report may still be exposed** |
| 4 | The agenda or the host couldn't be checked, and the report says what's in doubt |

Where several apply, 3 comes first, and then 4.

## Correct a packet that's already out
Edit the packet, and run the command with `--amend`. It sends the attachments that have changed, and then the
minutes. Once those are out, it removes the *leftovers*, which are files that an earlier run sent and the packet
no longer has. The report gains lines like these:

    Sent: 1_map.txt
    Removed: 2_advice.txt
    Unchanged attachments: 4

Without `--amend`, a run sends everything, and only lists the public leftovers.

Add `--preview` to see the plan first, as "Would send" and "Would remove" lines. **A preview changes nothing, so
it doesn't even withdraw.** It exits with 0 if the plan is complete, 1 if an item isn't on the agenda or a file
can't be read, 3 if confidential files may be exposed, and 4 if it couldn't make a plan.

## Limits that could hurt you
**Stop an old run before you start another.**
- A slow run can overwrite a later run's correction, and both then report success.
- An old watch takes down an item that's public again, because it still withholds that item.
- An old watch can't replace its minutes once another run has corrected an attachment. A reclassification
  then leaves you with no minutes.
- A run can miss another run's upload that lands after its follow-up. With `--amend`, it can take the other
  run's new file for a leftover. It can also remove or overwrite minutes that came after its last check.

**A confidential item isn't always noticed.**
- Nobody watches the agenda once the run has ended. Run the command again after a later reclassification.
  If a signal cuts the watch short, only the progress messages say so.
- A packet that's refused withdraws nothing, even if the mistake is in a confidential item.
- One malformed entry in the agenda's answer stops any reclassification from being seen, even another item's.
  The run warns that the agenda can't be checked.
- An item can be reclassified just after a check, or while the command is suspended. It's then public until
  the next poll withdraws it.
- A hard link to packet.json is published like any attachment, and it holds every item's minutes.

**You can be left without minutes.**
- A long `--poll` delays the first minutes, since they wait for the first poll after the settling time.
- A run can outlast its watch, to wait for a follow-up or a removal. If it sees a reclassification then, it
  withdraws the minutes, doesn't replace them, and exits with 1.
- If the host can't be listed while an item is confidential, the run may take down minutes that already
  withheld that item. Only the progress messages say so.
- On a host that limits its rate, uploads and minutes can use up their three attempts, and removals can take
  the calls that new minutes need. At five calls a second, with five public attachments and ten to withdraw,
  only five runs of twelve got new minutes out. The withdrawals go on regardless, and the exit code is 1.

**The host is taken on trust.** It has to act on each call within the settling time, and keep no copies of
what it removes.

## What's proved and what's only tested
The proofs are about the command's own steps, and about its *ledger*, which is its record of the confidential
items and of the files that may be on the host. Only tests compare the ledger with a host. So it isn't proved that,
after exit code 0, the minutes are there and nothing confidential is. Except in a preview, it's also only tested
that the host is sent no requests but the ones that the proved steps make.

**These rules are proved:**
- A packet is accepted only if no two attachments share a path or a name on the host, and each path in a
  `see_also` is another item's attachment.
- Every item that a readable answer from the agenda lists as anything but public becomes confidential in the
  ledger, and stays so.
- Each version of the minutes withholds exactly the items that the ledger had as confidential when it was made.
  Nothing of a withheld item but its id affects it, and no "See also" in it leads to such an item's file.
- Before each attempt to upload an attachment, a new answer from the agenda has listed its item as public. A file
  is uploaded only under its own item, so `see_also` makes no second copy.
- Before each attempt to send the minutes, every attachment in them has passed a link check, and the agenda has
  then listed every item in them as public. They're never sent once the ledger has the run as superseded.
- An upload is skipped as unchanged only if its link has just served the hash that was made of the file.
- Each upload is recorded in the ledger, even one whose reply was lost, unless it certainly had no effect. So is
  every file in a listing.
- A file is removed only if the ledger has it as exposed, or as a leftover that may be removed. A leftover is never
  the minutes or an attachment in the packet, and may be removed only once the ledger has the run's minutes as out.
- A file stays exposed until it has been deleted after its last recorded upload could land, and its link has then
  been found gone. The exception is minutes that another run's have replaced, where a new listing decides.
- If an item becomes confidential before there's a listing, or for a second time, the ledger then counts the minutes
  and the item's attachments as exposed for the report. That they stay so for long enough is partly only tested.
- The report lists every file that's exposed at the end, and no other as exposed. It's written to standard output,
  or else to standard error, and the exit code is 3 exactly when it has such a file.
- The exit code is never 0 if the run was superseded, the ledger has a follow-up as owed, or an amending run's ledger
  has a leftover. The minutes aren't reported as published while they're recorded as missing.
- Apart from asking the agenda, a preview makes only GET and HEAD calls.

The proofs suppose that a link can be made for each file's name, and the command panics if one can't. Names are
checked as a packet or a listing is read, which is only tested.

**The rest is only tested,** including:
- That anything happens at all, and how soon. That covers accepting a good packet, publishing, watching, canceling,
  removing, listing, noticing other minutes or missing ones, and shutting down.
- The HTML and its links, the files' names and hashes, the tokens, and the reading of JSON.
- The rest of the report, such as its wording, its other lists, a preview's plan and the progress messages.

Most tests run the whole command against fake services, with lost replies, late writes, outages, rate limits,
signals and kills, and compare its report with what's left on the host. Some generate packets of up to four items,
and the faults that they meet. The scripts in test/ run the built command over real sockets, with up to 2,000 files
and one of 500 MB.

## For programmers
NOTES.md has the finer rules. To check a change, run `stet prove --thorough` and `stet test --thorough --scripts`.
Start reading at src/worker.stet, which is one run, and src/ledger.stet. The tests of the whole command are in
src/scenes/, by subject.

These are the calls that the services have to answer. Each has its service's bearer token, except a HEAD, which
follows a link as the public would. The minutes are named minutes.html, and an attachment `ITEM_FILENAME`.

| Service | Call | Reply |
|-|-|-|
| Agenda | `GET /meetings/M/items` | `{"items": [{"id": "1", "classification": "public"}]}` |
| Host | `GET /meetings/M` | `{"files": [{"name": "1_map.pdf", "items": ["1"]}]}`, with an empty list for a new meeting |
| Host | `PUT /meetings/M/NAME`, with the items that it discloses as `X-Items: 1,2` | 200, 201 or 204 once it's stored. An incomplete body is dropped |
| Host | `HEAD /meetings/M/NAME` | 200, with the file's SHA-256 in hex as its quoted `ETag`, or else 404 or 410 |
| Host | `DELETE /meetings/M/NAME` | 200, 204 or 404 |
