# Reviews

## 2027-01-07, of commit 0a7a93b

One small bug. I saw no lost data, panic, wrong position or notice, or leak of withdrawn text.

### Bugs
1. **A member's name is refused well short of 200 characters.**
   - Input: `POST /join` with
     `{"name": "Александра Константиновна Преображенская", "password": "a long password"}`.
   - Right answer: she joins. Her name has 40 characters, and the only limit that's written down is
     "A name has up to 200 characters", in NOTES.md. If that's meant just for fragments and
     reconstructions, it should say so, and give the limit for members.
   - What it did: 400 `bad_name`, "that isn't a valid name", with no reason. It takes 64 times "a",
     22 times "é" and 21 times "李", but refuses 65, 33 and 22 of them.

### For the owner to decide
README.md or NOTES.md names each of these gaps, at least in part. I tried each one.
1. **A restore changes someone's watches, though their cursor is still accepted.** README.md only has
   them check their watches if it's refused.
   - A watch made after the backup is gone. A pin then left its region, and its owner got 200 with no
     notices.
   - A watch ended after the backup comes back. Vic had two watches, in two reconstructions, each with
     an unfetched notice at the backup. He ended the first and fetched his notices. After the restore,
     his cursor told him that pin 1 had `left` the first watch, and never that it had entered.
2. **A restore undoes moderation, and tells nobody.** A withdrawn "Quarry 7" could be read again. Bob
   had been set back to visitor and had logged out, and his old token then pinned a comment: 201.
3. **A mark or an answer can be for words that its sender never saw.** Bob fetches a comment, Ann
   corrects it to "Right jaw.", and Bob marks it as read and answers "I agree". It's read for him, and
   he quotes "Right jaw.". That's as the ticket says, but it's also the harm that the ticket describes.
4. **Scholars can fill the disk with history.** NOTES.md gives it no quota because only appointed
   members move pieces, but comments add to it too. On a fragment that's 16 levels deep in 1,200
   reconstructions, one scholar's 300 pins, 300 corrections and 300 withdrawals took the data folder
   from 63 MB to 2.9 GB in 30 s. Her quotas allow over 200 times as many such writes.
5. **Turning a fragment can break up its discussion.** With a radius of 50, 1,000 pins that are 50 apart
   on a grid were one discussion. With the fragment tilted, rounding parted 26 of them from it.
6. **Appointing a curator can't be undone.** Setting one back gets 403, even from another curator. So
   someone who's appointed by mistake can withdraw any comment for good, and nobody can stop that.

### What I tried
All of it was on the built server.
- 12,000 random steps against a model of my own, with kills, backups and restores. It compared
  positions, discussions, notices, marks, replies and quotes, mostly in pages of 1 to 7 items.
- Odd text, numbers, names, ids and cursors, and the edges of the limits on text, quotes, versions,
  watches and a member's comments.
- Strangers, rivals, someone else's watch, and logging out during a long poll.
- One idempotency key from 32 callers at once, on another route and from another member, and 32
  corrections at once.
- A reply that's repeated after a withdrawal and a kill, on data from each of the three older versions.
- Each file of a small data folder cut in half or removed, the folder through a link, and a second
  server on it. The server either still had the newest comment, or refused to start.
- The largest move and 16 MB batches of notices during a flood, each under 0.1 s. Also 96,000 pins in
  rings, shells and heaps that are almost near, which were grouped in at most 0.22 s.
- Floods of notices on 900 connections, and of discussions on up to 4,000. A scholar's reads took at most
  0.15 s, so I didn't see the slowdown that README.md warns of. A visitor who left 1,800 batches unread
  took the server to 6 GB, where the library held him off, and others were still served.
