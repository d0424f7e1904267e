# Notes

## Rules that must always hold
In src/rules.stet, each check on the saved data is labeled with its number here, as in "Rule 3".
README.md's "Earlier versions" has the exceptions to rules 8 and 11 for old members and cursors.

1. My pin stays on the exact point of the fragment where I put it, whatever is moved or corrected.
2. Until it's withdrawn, a pin shows up in every reconstruction that uses its fragment, where that
   fragment and the assemblies around it put it. After that, it's in none.
3. I'm told once of each pin that enters or leaves a region that I watch, and of no other, even if
   I was away or the server crashed. So if I begin with the pins in my region and apply my notices
   in order, I end with just the pins that are there now.
4. Pins that are near each other are in one discussion, and pins that nothing links are not.
5. A comment that I've read in one reconstruction is read in all of them, and only for me, until
   it's corrected.
6. Only curators register fragments, and nobody else rearranges my reconstruction.
7. Nobody else sees or changes what I watch.
8. Nobody pins, answers or corrects a comment unless a curator has admitted them.
9. A comment's `author_id` is that of the member who pinned it.
10. One member's flood of costly reads doesn't shut others out, and all visitors together run just
    two at a time.
11. If the server accepts a cursor that it gave me, I miss no notice after it, even across a restore
    from a backup. Nor has a restore undone a watch that I'd started or ended by then.
12. Once a comment is withdrawn, the server gives nobody any version of its text, even in a quote.
13. Only its author changes a comment's words, and only its author or a curator withdraws it.
14. A quote has only words that the answered comment really had, at the version that it names. No
    correction changes it.
15. Only the head curator changes a curator's role, and never her own.
16. A mark or a reply that names a version is saved only for that version.

## Other rules
These are the ones that neither SPEC.md nor README.md gives.

### Members
- Accounts are permanent, as are fragments and reconstructions.
- The `role` in the response to joining or logging in is a number: 2 for a curator, 1 for a
  researcher, and 0 for a scholar or a visitor.
- A new role applies from the member's next request, and what they did before stays done. An author
  who is set back below researcher can't change their pieces. One who is set back to visitor keeps their
  comments, marks and watches, and can still withdraw their comments and list the replies to them.

### Comments and marks
- Comments are numbered from 1 across all fragments, with no gap, and keep their ids for good.
- A visitor's comment or reply gets 403 `not_admitted`, before anything else is looked at, even
  whether the fragment or the comment exists. Correcting or withdrawing an unknown comment gets 404.
- A reply has the ids, quotas, marks and notices of any comment. Correcting or withdrawing what it
  answers leaves it in place, with its marks, and sends no notice about it.
- A quote isn't trimmed, and doesn't count toward a reply's length. A request can't send one. A
  withdrawn reply keeps its quote, since those aren't its own words.
- A new or corrected comment is read for its author, and unread for everyone else. A correction to
  its current text changes nothing, not even a mark.
- A bad `?version=`, even an empty one, gets 400 before the comment is looked up, as a bad body does. A
  good one is compared last, after any 403, 404 or 409 `withdrawn`. Marking as unread ignores it.
- Withdrawing a comment again changes nothing. Answering or correcting it gets 409, unless the caller
  would get 403. It keeps its `version` and its marks, and can still be marked.

### Pieces and discussions
- A fragment is at most one piece of a reconstruction, and a piece can't become another fragment.
- A PUT replaces a piece's whole placement, so leaving out `within` takes it out of its assembly.
- An assembly has to be empty before it's removed.
- A pin's position is rounded to the nearest whole numbers, with halves going up, once for its piece
  and once for each assembly around it. Each rounding can change the distance between two pins by
  nearly 2, so a turn can join or part them, even on one fragment. Pins 10 apart have ended up 6.5
  to 14 apart, 16 levels deep. So choose a unit that makes the radius hundreds or more.
- Pins are near if they're at most their reconstruction's `discussion_radius` apart, even on different
  fragments.
- A discussion's id is that of its oldest comment, so it can change when discussions join or split.

### Watches and notices
- A watch gets notices only of what happens after it begins. Ending it drops those not yet fetched.
- A watch lists the whole of each of its discussions, but a new pin outside the region sends no notice,
  even if it joins one of them. Nor does a pin that moves but stays inside, or passes right over.
- A watcher gets one `corrected` notice for each reconstruction where their watches have the pin.
- Your own comments send you notices too.
- A notice has the pins and positions of its time, even those that were withdrawn later, and each
  comment as it is now. Fetching one marks nothing as read.
- Someone else's cursor works as a place in the history, whatever became of their watches. It's refused
  if a restore has lost their account, since they may have joined again. A cursor that the server gave
  is otherwise refused only in the cases that README.md lists.

### Requests
- A write that's repeated under its `idempotency-key` gets its first response. But if that had a
  comment which has since been withdrawn, it gets the comment as it is now. If only the comment that it
  quoted has been, it gets its first response with null for `quote`.
- A repeat gets 409 `role_lowered` while its sender is set back from the curator or researcher that
  they were. By the library's documentation, a key lasts a day, and a repeat then runs again.
- A nonsense `from` gets the first page of members, fragments, reconstructions, pieces, a fragment's
  comments, replies or watches. Lists of pins, discussions and versions give 400 `bad_cursor`.
- A path that can't be read, such as one with a control character or a piece named "..", gets 400
  `odd_path`, with no `field`. One with no name after `pieces/` gets 404 `no_route`.
- A member's lists of discussions, and of a watch's pins, run two at a time, and so do those of all
  visitors together. The rest wait their turn, and get 429 after 15 s in all, or at once if the
  member has 100 of them open. One that takes over 250 ms also gets 429 if the server is already
  running as many slow reads as it can. Visitors' waiting reads have no further limit.

### Sizes and quotas
- A fragment's or a reconstruction's name has up to 200 characters, and a comment or a `scan` up to
  2,000. A `scan` that's left out is "".
- A write gets 409 past these quotas. A fragment has 1,200 comments, and is in 1,200 reconstructions.
  A comment has 20 versions, and a reconstruction 1,000 pieces. A member has 10,000 comments, 100
  watches and 1,000 reconstructions.
- Once a fragment has 1,000 comments, only members with fewer than 10 on it can add one. The same
  goes for the reconstructions that use it.
- A withdrawn comment counts toward its author's 10,000, but not toward its fragment's quota or its
  author's share of that.
