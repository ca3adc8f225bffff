# Notes

## Open questions
- **Must posts be in corners?** The spec starts from corners, and doesn't say where an exchange may
  lead. Here a post may be on any whole centimeter of the floor or its walls. So a lower bound has
  to hold for people who stand anywhere at all, and not only in corners.
- **Can a room have pillars?** The spec speaks of one outline, and three-coloring needs that. So a
  room is one closed outline that never touches itself.
- **How large can a room be?** The spec gives no limit, but exact arithmetic needs one. A corner is
  at most 10,000,000 cm (100 km) from 0 on each axis. The number of corners has no limit, but time
  and memory grow with about its square (README.md has figures). If rooms with thousands of corners
  matter, the search needs tuning. If they don't, a limit could refuse them at once.
- **Is a gap with no width a line of sight?** Here it isn't: a line can't squeeze between walls or
  corners that touch it from opposite sides. No floor is seen that way, and the lower bound holds
  either way. But someone with a ruler may find such a line to a second marker, where the report
  says that nobody can see two. It's common where walls line up. Counting those lines would make
  that sentence true by the ruler too, but could leave fewer markers, and so fewer minimums.
- **Should a lone CR end a line?** Here only LF and CR LF do. So a file with only CRs is refused,
  and in a file with mixed endings, a comment that ends in a CR takes the next corner with it.

## Rules that must always hold
1. The posts together see the entire floor, however thin a sliver of it is.
2. Nobody is spare: when any one volunteer takes a break, some floor goes unseen.
3. The count is called the minimum only when a matching lower bound has been shown, and no lower
   bound is ever higher than the true minimum.
4. Nobody is asked to stand outside the room.
5. What's drawn as a volunteer's view is what that person sees, and what's drawn as unseen during a
   break is what nobody else sees.
6. An outline that isn't a room is refused, and never gets a plan.
7. The pictures never replace a room's outline.

## Other rules
- A volunteer is a point, and sees all the way round and at any distance.
- A line of sight may graze walls and corners on one side.
- The same outline always gives the same plan.
- An outline may repeat its first corner at the end, and may have corners in the middle of a
  straight wall. Any other repeated corner is refused.
- Posts and markers are numbered from left to right.
- Once the count is settled, each post moves to the widest view that the search knows of from which
  it still sees all that nobody else does.
- A post's spot is printed exactly: in whole centimeters if that's found, else with up to six
  decimals, and else as fractions. An area never reads as 0, but as "less than 1 cm²".
- A terminal map always shows its `@` and its `X`. If they fall on the same character, `X` goes on
  the next nearest. Either may cover another post's `o`.
- `--svg` replaces its file, unless that holds the outline of any room (exit code 2), or can't be
  read to find out (3).
