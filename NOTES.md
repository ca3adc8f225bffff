# Notes

## Open questions
- **Must posts be in corners?** The spec starts from corners, and doesn't say where an exchange may
  lead. Here a post may be on any whole centimeter of the floor or its walls. So a lower bound has
  to hold for people who stand anywhere at all, and not only in corners.
- **Can a room have pillars?** The spec speaks of one outline, and three-coloring needs that. So a
  room is one closed outline that never touches itself.
- **How large can a room be?** The spec gives no limit, but exact arithmetic needs one. A corner is
  at most 10,000,000 cm (100 km) from 0 on each axis. The number of corners has no limit.

## Rules that must always hold
1. The posts together see the entire floor, however thin a sliver of it is.
2. Nobody is spare: when any one volunteer takes a break, some floor goes unseen.
3. The count is called the minimum only when a matching lower bound has been shown, and no lower
   bound is ever higher than the true minimum.
4. Nobody is asked to stand outside the room.
5. What's drawn as a volunteer's view is what that person sees, and what's drawn as unseen during a
   break is what nobody else sees.
6. An outline that isn't a room is refused, and never gets a plan.

## Other rules
- A volunteer is a point, and sees all the way round and at any distance.
- A line of sight may graze walls and corners on one side. It can't squeeze between two that touch
  it from opposite sides, since that gap has no width and shows no floor.
- The same outline always gives the same plan.
- An outline may repeat its first corner at the end, and may have corners in the middle of a
  straight wall. Any other repeated corner is refused.
- Posts and markers are numbered from left to right.
- Once the count is settled, each post moves to the widest view that the search knows of from which
  it still sees all that nobody else does.
- A post's spot is printed exactly: in whole centimeters if that's found, else with up to six
  decimals, and else as fractions. An area never reads as 0, but as "less than 1 cm²".
- A terminal map always shows its `@` and its `X`. If they fall on the same character, `X` goes on
  the next nearest. Either may cover another post's `o`.
- `--svg` replaces its file, unless that holds the outline of a room, or can't be read to find out.
