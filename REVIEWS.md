# Reviews

## 2027-01-07, of commit 0a7a93b

One small bug. I saw no lost data, panic, wrong position or notice, or leak of withdrawn text.

### Bugs
1. **A member's name is refused well short of 200 characters.**
   - Input: `POST /join` with
     `{"name": "Александра Константиновна Преображенская", "password": "a long password"}`.
   - Right answer: she joins. Her name has 40 characters, and the only limit that's written down is
     "A name has up to 200 characters", in NOTES.md. If that's meant just for fragments and
     reconstructions, it should say so, and give the limit for members.
   - What it did: 400 `bad_name`, "that isn't a valid name", with no reason. It takes 64 times "a",
     22 times "é" and 21 times "李", but refuses 65, 33 and 22 of them.

### For the owner to decide
README.md or NOTES.md names each of these gaps, at least in part. I tried each one.
1. **A restore changes someone's watches, though their cursor is still accepted.** README.md only has
   them check their watches if it's refused.
   - A watch made after the backup is gone. A pin then left its region, and its owner got 200 with no
     notices.
   - A watch ended after the backup comes back. Vic had two watches, in two reconstructions, each with
     an unfetched notice at the backup. He ended the first and fetched his notices. After the restore,
     his cursor told him that pin 1 had `left` the first watch, and never that it had entered.
2. **A restore undoes moderation, and tells nobody.** A withdrawn "Quarry 7" could be read again. Bob
   had been set back to visitor and had logged out, and his old token then pinned a comment: 201.
3. **A mark or an answer can be for words that its sender never saw.** Bob fetches a comment, Ann
   corrects it to "Right jaw.", and Bob marks it as read and answers "I agree". It's read for him, and
   he quotes "Right jaw.". That's as the ticket says, but it's also the harm that the ticket describes.
4. **Scholars can fill the disk with history.** NOTES.md gives it no quota because only appointed
   members move pieces, but comments add to it too. On a fragment that's 16 levels deep in 1,200
   reconstructions, one scholar's 300 pins, 300 corrections and 300 withdrawals took the data folder
   from 63 MB to 2.9 GB in 30 s. Her quotas allow over 200 times as many such writes.
5. **Turning a fragment can break up its discussion.** With a radius of 50, 1,000 pins that are 50 apart
   on a grid were one discussion. With the fragment tilted, rounding parted 26 of them from it.
6. **Appointing a curator can't be undone.** Setting one back gets 403, even from another curator. So
   someone who's appointed by mistake can withdraw any comment for good, and nobody can stop that.

### What I tried
All of it was on the built server.
- 12,000 random steps against a model of my own, with kills, backups and restores. It compared
  positions, discussions, notices, marks, replies and quotes, mostly in pages of 1 to 7 items.
- Odd text, numbers, names, ids and cursors, and the edges of the limits on text, quotes, versions,
  watches and a member's comments.
- Strangers, rivals, someone else's watch, and logging out during a long poll.
- One idempotency key from 32 callers at once, on another route and from another member, and 32
  corrections at once.
- A reply that's repeated after a withdrawal and a kill, on data from each of the three older versions.
- Each file of a small data folder cut in half or removed, the folder through a link, and a second
  server on it. The server either still had the newest comment, or refused to start.
- The largest move and 16 MB batches of notices during a flood, each under 0.1 s. Also 96,000 pins in
  rings, shells and heaps that are almost near, which were grouped in at most 0.22 s.
- Floods of notices on 900 connections, and of discussions on up to 4,000. A scholar's reads took at most
  0.15 s, so I didn't see the slowdown that README.md warns of. A visitor who left 1,800 batches unread
  took the server to 6 GB, where the library held him off, and others were still served.

## 2027-01-07, a second review, of commit 971918d

One small bug. I saw no lost data, panic, wrong position or notice, or leak of withdrawn text. The code
hasn't changed since the review above, so its findings are still open.

### Bugs
1. **A piece's name that the rules allow gets "not found".**
   - Input: its author sends `PUT /reconstructions/:id/pieces/m%C3%A2choire`, which is "mâchoire", with
     a valid `position` and `rotation`. Or the name is 101 times "a".
   - Right answer: 201. README.md says that a piece's name is "from letters, digits, - and _", and
     NOTES.md that "A name has up to 200 characters". If pieces have narrower limits, those should be
     written down, and the refusal should say that the name isn't valid.
   - What it did: 404 `not_found`, "name: it wasn't found", for a piece that it was asked to create.
     "machoire" and 100 times "a" get 201.

### For the owner to decide
1. **A curator's leaked password can't be changed.** No route changes a password. After a restart with
   a new `CURATOR_PASSWORD`, the old one still logged in, the new one got 401, and the old token still
   worked. A second curator can't demote her, so whoever has it can withdraw any comment for good.
2. **A stranger can stop people from joining, by marking comments as read.** Marks and accounts have no
   quota. With `STET_MEMORY=128M` and 9,000 comments, a few hundred visitors' accounts made about 2.4
   million marks in two minutes. `POST /join` then got 503, and still did 45 s later, but worked after a
   restart. One page of discussions got 503 too. Pins, moves, logins and notices went on working. A
   curator can't remove those accounts or marks. I didn't try it without that limit on memory.
3. **Listing every discussion is slow within the expected size.** NOTES.md has no cache for them, since
   it expects under 100,000 pins. With 96,000 pins that are all apart, the 480 pages of 200 discussions
   took 54 s. Listing the same pins took 2.3 s.
4. **A repeated write doesn't always get its first reply,** though NOTES.md says that it does. Ann
   pinned a comment under an `idempotency-key` as a researcher, was made a scholar, and repeated it: 409
   `role_lowered`. That's the library's way, and nothing was saved twice. Its documentation also says
   that a key expires after a day, and that a repeat then runs again. I didn't try that.

### What I tried
All of it was on the built server.
- 11 members who wrote and retried under keys, and 6 who long-polled, through 31 kills, 23 stops and 20
  kills while starting. Of about 78,000 writes, none was lost or doubled, and each watcher's notices
  added up to the pins in their watches.
- Killing it at random while it started on data from each of the three older versions, 80 times each.
  It then had the same pins, notices and members as after an undisturbed upgrade.
- Writes that fail, by a limit on a file's size. They got 507, reads went on, and a restart had just the
  comments that had been accepted.
- Flipped bits in the saved files, with 300,000 movements too. It either refused to start, or gave the
  same pins and notices.
- 3,000 callers who hung up while reading discussions, and 500 who left a long poll. Nobody's turn was
  left stuck. Also 3,000 long polls with 100 watches each, during steady writes.
- Floods of the largest moves, and of pins on a fragment that's in 1,000 reconstructions, on 200
  connections. Others' pins and withdrawals took under 0.1 s.
- JSON with repeated keys, fractions or deep nesting, names that look alike, HEAD, and a repeated reply
  whose quote was withdrawn, under various headers. The log had no comment's text.
- A `from` that's nonsense, or from another list. The pins answer 400, but members, fragments,
  reconstructions, pieces and a fragment's comments give their first page.
- slow/full_size.sh, which passed.
