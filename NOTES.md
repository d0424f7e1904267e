# Notes

## Rules that must always hold
In src/rules.stet, each check on the saved data is labeled with its number here, as in "Rule 3".

1. My pin stays on the exact point of the fragment where I put it, whatever is moved or corrected.
2. Until it's withdrawn, a pin shows up in every reconstruction that uses its fragment, where that
   fragment and the assemblies around it put it. After that, it's in none.
3. I'm told once of each pin that enters or leaves a region that I watch, and of no other, even if
   I was away or the server crashed. So if I begin with the pins in my region and apply my notices
   in order, I end with just the pins that are there now.
4. Pins that are near each other are in one discussion, and pins that nothing links are not.
5. A comment that I've read in one reconstruction is read in all of them, and only for me, until
   it's corrected.
6. Only curators register fragments, and nobody else rearranges my reconstruction.
7. Nobody else sees or changes what I watch.
8. Nobody pins, answers or corrects a comment unless a curator has admitted them, or they joined
   before there were visitors and haven't been made one.
9. A comment's `author_id` is that of the member who pinned it.
10. One member's flood of costly reads doesn't shut others out, and all visitors together run just
    two at a time.
11. If the server accepts a cursor that it gave me, I miss no notice after it, even across a restore
    from a backup. A plain number from an earlier version doesn't count.
12. Once a comment is withdrawn, the server gives nobody any version of its text, even in a quote.
13. Only its author changes a comment's words, and only its author or a curator withdraws it.
14. A quote has only words that the answered comment really had, at the version that it names.
15. No correction changes what a reply quotes.
16. If the server accepts a cursor that it gave me, no restore has undone a watch that I'd started or
    ended by then. README.md has the limit on what earlier versions did.
17. Only the head curator changes a curator's role, and never her own.
18. A mark or an answer that names a version is saved only for that version.

## Other rules
- Anyone may join as a visitor, and see every fragment, reconstruction and comment. Curators appoint
  scholars, researchers and other curators. Only its author changes a reconstruction, so that a
  rival can't.
- A visitor's comment or answer gets 403 `not_admitted`, before anything else is looked at, even
  whether the fragment or the comment exists. Correcting or withdrawing an unknown comment gets 404.
- The `role` in the reply to joining or logging in is a number: 2 for a curator, 1 for a researcher,
  and 0 for a scholar or a visitor.
- A new role applies from the member's next request. Someone who is set back to visitor keeps their
  comments, marks and watches, and can still withdraw their comments and list the replies to them.
- Fragments, reconstructions and accounts are permanent, and so are a comment's id, point and author.
- An answer is a comment on the same point of the same fragment, with the same ids, quotas, marks and
  notices. It stays if what it answers is withdrawn.
- An answer quotes the comment that it directly answers, as that read when the answer arrived: its
  first 100 characters, untrimmed, and "…" if there were more. One that was saved before there were
  quotes has none. A quote doesn't count toward the 2,000 characters, and a request can't send one.
- Correcting or withdrawing a comment sends no notice about its replies, and leaves their marks alone.
- When a comment is withdrawn, its replies lose their `quote` and keep `quoted_version`.
- A withdrawn reply keeps its quote, since those aren't its own words.
- A comment has up to 20 versions. Sending its current text changes nothing, not even a mark.
- A correction makes the comment read for its author, and unread for everyone else. A mark that names
  no version is for the one that the comment has when the mark arrives.
- A bad `?version=`, even an empty one, gets 400 before the comment is looked up, as a bad body does. A
  good one is compared last, after any 403, 404 or 409 `withdrawn`. Marking as unread ignores it.
- A watcher gets one `corrected` notice for each reconstruction where their watches have the pin.
- A withdrawal can't be undone, and repeating it changes nothing. The comment is then in no list or
  discussion, and no later move, placing or removal mentions it. Answering or correcting it gets 409,
  unless the caller would get 403. It keeps its `version` and its marks, and can still be marked.
- A write that's repeated under its `idempotency-key` gets its first reply. But if that had a comment
  which has since been withdrawn, it gets the comment as it is now. If only the comment that it
  quoted has been, it gets its first reply with null for `quote`. If its sender has since been set
  back from curator or researcher, it's refused.
- The history of moves is kept forever, and has no quota, since only appointed members can move
  pieces. The largest move adds 1.1 MB to the disk.
- Starting and ending watches has no quota or rate, even for a visitor. As a known limit, each start
  or end leaves about 50 bytes on the disk for good.
- A reconstruction is expected to have under 100,000 pins, so discussions have no cache.
- A watcher gets both pins and discussions. Pins are listed and notified one by one. A discussion is
  listed, whole, if any of its pins is in the region. A new pin outside the region sends no notice,
  even if it joins such a discussion.
- Each reconstruction has its own radius. Pins at most that far apart are in one discussion, even on
  different fragments, and so a chain of near pins is one discussion.
- A piece can have any rotation, since bones don't meet at right angles. A pin's point on its
  fragment is never rounded.
- A pin's position is rounded to the nearest whole numbers, with halves going up, once for its piece
  and once for each assembly around it. Each rounding can change the distance between two pins by
  nearly 2, so a turn can join or part them, even on one fragment. Pins 10 apart have ended up 6.5
  to 14 apart, 16 levels deep. So choose a unit that makes the radius hundreds or more.
- A fragment is at most one piece of a reconstruction, and a piece can't become another fragment.
- A PUT replaces a piece's whole placement, so leaving out `within` takes it out of its assembly.
- An assembly has to be empty before it's removed. Pieces nest at most 16 levels deep.
- Placing or removing a piece notifies watchers as moving it does. A pin that moves but stays inside
  a region, or passes right over it, sends no notice.
- A watch gets notices only of what happens after it begins. Ending it drops those not yet fetched.
- A cursor is refused only if a restore has lost a pin, move, correction or withdrawal that it's past,
  or its member's starting or ending of a watch before it was given. A restore also loses the marks
  and appointments made since the backup, and nobody is told of that.
- Someone else's cursor works as a place in the history, whatever became of their watches. It's refused
  if a restore has lost their account, since they may have joined again.
- Restoring a backup from before cursors had stamps refuses every cursor that has one.
- A notice has the pins and positions of its time, even those that were withdrawn later, and each
  comment as it is now. Fetching one marks nothing as read.
- Comments are numbered from 1 across all fragments, with no gap.
- Your own comments start as read, and still send you notices.
- A discussion's id is that of its oldest comment, so it can change when discussions join or split.
- The head is settled when the server starts. If the named member is made a curator later, she isn't
  the head until the next start.
- What someone did as a curator stays done when they're set back. An author who is no longer a
  researcher can't move their pieces.
- Quotas, past which a write gets 409: a fragment has 1,200 comments, and is in 1,200
  reconstructions. A reconstruction has 1,000 pieces. A member has 10,000 comments, 100 watches and
  1,000 reconstructions.
- A withdrawn comment counts toward its author's 10,000, but not toward its fragment's quota or its
  author's share of that.
- Once a fragment has 1,000 comments, only members with fewer than 10 on it can add one. The same
  goes for the reconstructions that use it.
- A member's lists of discussions, and of a watch's pins, run two at a time, and so do those of all
  visitors together. The rest wait their turn, and get 429 after 15 s in all, or at once if the
  member has 100 of them open. One that takes over 250 ms also gets 429 if the server is already
  running as many slow reads as it can. Visitors' waiting reads have no further limit.
- A fragment's or a reconstruction's name has up to 200 characters, and a comment or a scan's reference
  up to 2,000.
- A path that can't be read, such as one with a control character or a piece named "..", gets 400 with
  no `field`. One with no name after `pieces/` is no route.
- `CURATOR_NAME` has the limits of any member's name.
