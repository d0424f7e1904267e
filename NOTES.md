# Notes

## Open questions
- **Does a watcher get the pins in their region, or the discussions?** Both. Pins are listed and
  notified one by one. A discussion is listed, whole, if any of its pins is in the region. A new pin
  outside the region sends no notice, even if it joins such a discussion.
- **How near is "nearby"?** Each reconstruction has its own radius. Pins at most that far apart are
  in one discussion, even on different fragments, and so a chain of near pins is one discussion.
- **Which rotations are there?** Any, since bones don't meet at right angles. A pin's place in a
  reconstruction is therefore rounded to whole numbers. Its point on its fragment never is.
- **Who may do what?** Anyone may join as a scholar, and see every fragment, reconstruction and
  comment. Curators appoint researchers and other curators. Only its author changes a
  reconstruction, so that a rival can't.
- **Can anything be taken back?** The spec has no editing or deleting, so fragments,
  reconstructions, comments and accounts are permanent. There is no moderation.

## Rules that must always hold
1. My pin stays on the exact point of the fragment where I put it, whatever is moved.
2. A pin shows up in every reconstruction that uses its fragment, where that fragment and the
   assemblies around it put it.
3. I'm told once of each pin that enters or leaves a region that I watch, and of no other, even if
   I was away or the server crashed.
4. Pins that are near each other are in one discussion, and pins that nothing links are not.
5. A comment that I've read in one reconstruction is read in all of them, and only for me.
6. Only curators register fragments, and nobody else rearranges my reconstruction.
7. Nobody else sees or changes what I watch.
