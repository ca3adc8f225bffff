# Notes

## Rules that must always hold
A pillar is also a free-standing display wall. It isn't floor, and its sides are walls.

1. The posts together see the entire floor, however thin a sliver of it is.
2. Nobody is spare, even at the desk: when any one volunteer takes a break, some floor goes unseen.
3. The count is called the minimum only when a matching lower bound has been shown, and no lower
   bound is ever higher than the true minimum.
4. Nobody is asked to stand outside the room or inside a pillar, or is credited with seeing through
   a pillar.
5. What's drawn as a volunteer's view is what that person sees, and what's drawn as unseen during a
   break is what nobody else sees.
6. A layout is accepted just if it keeps these rules, and any other never gets a plan. The room and
   each pillar have three corners or more, and never cross or touch themselves. Each pillar is
   inside the room and outside every other pillar, and touches neither a wall nor another pillar.
   A desk is on the floor, or right against a wall or a pillar.
7. The pictures never replace a file unless it's empty or begins with `<svg`, with nothing before
   that, not even a blank, a byte-order mark or `<?xml`. A file that can't be read is left alone
   too, and the exit code is then 3. A link counts as the file that it leads to. But /dev/stdout,
   /dev/stderr, /dev/fd/1 and /dev/fd/2 are only ever added to, so they're allowed even if the
   stream is redirected to a file.
8. A post that's said to be at the desk is exactly where the layout puts the desk.
9. Adding a desk never adds more than one post, which is its own.

## Other rules
- A line of sight may graze walls and corners on one side. A gap with no width is no line of sight,
  between pillars too.
- A hall that's 10 m deep, with bays along one side that are 1 m wide, 3 m deep and 1 m apart, gets
  at most one post for every two bays, plus one, whichever way it faces.
- A room of 40 corners with 20 boxes takes under ten seconds.
- The room's outline, or a pillar's, may repeat its first corner at the end, and may have corners in
  the middle of a straight wall. Any other repeated corner is refused.
- `pillar`, `box` and `desk` are in lower case, and a box's or a desk's numbers have no commas.
- A refusal gives one fault. A malformed line comes first, then a fault in the room's outline, then
  one in a pillar's own shape, then one in where a pillar stands, and then one in where the desk is.
- For three-coloring, each pillar is joined to a wall or another pillar by a cut. A corner at the
  end of a cut may get more than one color, and is drawn with each. It counts as one post.
- Posts and markers are numbered from left to right.
- Once the count is settled, each post moves to the widest view that the search knows of from which
  it still sees all that nobody else does. The desk's post stays put, and keeps some floor of its
  own.
- The count that three-coloring gave is of corners alone. A line of its own then adds the desk, and
  the counts after dropping and exchanging include its post. Exchanging may then raise the count.
- If the desk gets no post, the report and the pictures are those of the layout without it, but for
  the line that says so and the words "not counting the desk".
- A post's spot is printed exactly: in whole centimeters if that's found, else with up to six
  decimals, and else as fractions. An area never reads as 0, but as "less than 1 cm²".
- A terminal map always shows its `@` and its `X`. If they fall on the same character, `X` goes on
  the next nearest. Either may cover another post's `o`.
- A pillar that's too small or thin to fill gets a `%` in place of one character of its sides,
  unless posts and the spot cover them all. The legend explains `%` only if the room has pillars.
