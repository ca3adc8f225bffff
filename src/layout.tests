import ./samples { Layout, Sample, box_of, hall_text }

fn refusal(text: Str) -> Text {
  _ = parse(text) catch e { return "{e}" }
  "accepted"
}

test "reads spaces, commas, signs, comments and Windows files" {
  room = parse("\u{feff}# A hall\r\n0 0\r\n\r\n  +400 ,0  # the door\r\n-5\t300\r\n")
  expect room.outline.corners == [point(0, 0), point(400, 0), point(-5, 300)]
  expect room.area() == 60_000.0
}

test "a lone CR doesn't end a comment" {
  expect parse(hall_text + "# a plinth\rbox 1 1 9 9\n") == parse(hall_text)
}

test "turns a clockwise outline round, and drops a closing corner" {
  expect parse("0 0\n0 3\n4 3\n4 0\n0 0").outline.corners
    == [point(0, 0), point(4, 0), point(4, 3), point(0, 3)]
}

test "keeps a corner in the middle of a straight wall" {
  expect parse("0 0\n2 0\n4 0\n0 3").outline.corners.size == 4
}

test "refuses a line that isn't two whole numbers" {
  line = each("1", "1 2 3", "1.5 2", "1,5 2,5", "a b", "1,", "1,,2", "- 2", "-+1 2", "1e3 2")
  expect refusal("0 0\n{line}\n5 5")
    == "line 2: expected x and y in whole centimeters, such as 250 400"
}

test "takes corners up to the limit, and none beyond it" {
  expect parse("-10000000 -10000000\n10000000 -10000000\n0 10000000").area() == 2e14
  line = each("10000001 0", "0 -10000001", "99999999999999999999 0")
  expect refusal("0 0\n5 5\n{line}") == "line 3: a corner can't be beyond 10,000,000 cm"
}

test "refuses too few corners" {
  expect refusal(each("", "0 0", "0 0\n0 0", "0 0\n1 1\n0 0")) == "a room needs at least 3 corners"
}

test "refuses a corner that's listed twice" {
  expect refusal("0 0\n4 0\n4 0\n0 3") == "the corner (4, 0) is listed twice"
  expect refusal("0 0\n4 0\n2 2\n4 4\n0 4\n2 2") == "the corner (2, 2) is listed twice"
}

test "refuses walls that cross, touch or fold back" {
  expect refusal("0 0\n4 4\n4 0\n0 4")
    == "the wall from (0, 0) to (4, 4) runs into the wall from (4, 0) to (0, 4)"
  expect refusal("0 0\n4 0\n4 4\n2 0\n0 4")
    == "the wall from (0, 0) to (4, 0) runs into the wall from (4, 4) to (2, 0)"
  expect refusal("0 0\n4 0\n2 0\n2 3")
    == "the wall from (0, 0) to (4, 0) runs into the wall from (4, 0) to (2, 0)"
  expect refusal("0 0\n1 1\n2 2")
    == "the wall from (0, 0) to (1, 1) runs into the wall from (2, 2) to (0, 0)"
}

test "a room that's written out is read back the same" (sample: Sample, has_commas: Bool) {
  corners = sample.room().outline.corners
  lines = corners.map(p => if has_commas { "{p.x}, {p.y}" } else { "{p.x} {p.y}" })
  expect parse(lines.join("\n")).outline.corners == corners
}

test "no text crashes the reader" (text: Text) { expect not refusal(text).is_empty() }

test "reads both forms of pillar, with comments, by the room's rules for corners" {
  room = parse(
    hall_text
      + " pillar# slanted\r\n10, 10\n\n# its tip\n10 +30\n30 10\n10 10\n\tbox 90  50\t50 +90 # a plinth"
  )
  expect room.pillars.map(pillar => pillar.corners) == [
    [point(10, 10), point(30, 10), point(10, 30)],
    [point(90, 50), point(90, 90), point(50, 90), point(50, 50)],
  ]
}

test "a box is given by any two opposite corners" {
  box = each("1 2 3 5", "3 5 1 2", "1 5 3 2", "3 2 1 5")
  expect Set.of(parse("{hall_text}box {box}").pillars[0].corners)
    == Set.of(box_of(1, 2, 3, 5).corners)
}

test "a malformed line among the pillars is refused by its own number" {
  box = each("box", "box 1 2 3", "box 1 2 3 4 5", "box 1, 2, 3, 4", "box 1 2 3 4.5", "box a b c d")
  expect refusal("{hall_text}box 7 7 9 9\n{box}")
    == "line 6: expected two opposite corners in whole centimeters, such as box 280 180 320 220"
  expect refusal(hall_text + "pillar 1 1") == "line 5: a pillar's corners go on the lines below it"
  expect refusal(hall_text + "pillar\n1 1\n1 x")
    == "line 7: expected x and y in whole centimeters, such as 250 400"
  expect refusal(hall_text + "box 7 7 9 9\n\n# next\n100 100")
    == "line 8: a box is complete, so only pillar, box or desk can follow it"
  expect refusal(hall_text + "box 1 1 2 10000001")
    == "line 5: a corner can't be beyond 10,000,000 cm"
}

test "a pillar's own shape is refused by the line that starts it" {
  expect refusal(hall_text + each("pillar", "pillar\nbox 1 1 2 2", "pillar\n1 1\n2 2\n1 1"))
    == "line 5: a pillar needs at least 3 corners"
  expect refusal(hall_text + "pillar\n1 1\n5 1\n5 1\n1 5")
    == "line 5: the corner (5, 1) is listed twice"
  expect refusal(hall_text + "pillar\n1 1\n5 5\n5 1\n1 5")
    == "line 5: the wall from (1, 1) to (5, 5) runs into the wall from (5, 1) to (1, 5)"
  expect refusal(hall_text + each("box 1 1 1 5", "box 1 1 5 1", "box 1 1 1 1"))
    == "line 5: a box needs both width and depth"
}

test "a misplaced pillar is refused by its line, and a clash by both" {
  start = hall_text + "box 1 1 9 9\nbox 20 20 50 50\n\n"
  expect refusal(start + "pillar\n300 0\n340 40\n260 40")
    == "line 8: this pillar touches or crosses the wall from (0, 0) to (600, 0), so draw the two as one shape"
  expect refusal(start + "box 50 50 60 60")
    == "line 8: this pillar touches or crosses the one at line 6, so draw the two as one shape"
  expect refusal(start + "box 700 0 800 9") == "line 8: this pillar is outside the room"
  expect refusal(start + "box -1 -1 601 401")
    == "line 8: this pillar is around the room, whose corners have to come first"
  expect refusal(start + "box 30 30 40 40") == "line 8: this pillar is inside the one at line 6"
  expect refusal(start + "box 10 10 60 60") == "line 8: this pillar is around the one at line 6"
}

test "pillars alone are no room" {
  expect refusal(each("box 1 1 2 2", "pillar\n" + hall_text)) == "a room needs at least 3 corners"
}

test "a layout that's written out is read back the same" (layout: Layout) {
  room = layout.room()
  lists =
    ([room.outline] + room.pillars).map(each => each.corners.map(p => "{p.x} {p.y}\n").join(""))
  expect parse(lists.join("pillar\n")) == room
}

test "no text after a room crashes the reader" (start: u8, text: Text) {
  keyword = ["", "box ", "pillar\n", "box 1 1 2 2\n", "desk ", "desk 1 1\n"][Int(start) % 6]
  expect not refusal(hall_text + keyword + text).is_empty()
}

test "reads a desk after the corners or either form of pillar, and changes nothing else" {
  layout = hall_text + each("", "box 1 1 9 9\n", "pillar\n1 1\n9 1\n1 9\n")
  desk = each("desk 137 61", "\n# sales\n\tdesk  +137\t61# by the door\r\n\r\n# end\n")
  expect parse(layout + desk) == parse(layout).with_desk(point(137, 61))
}

test "a malformed desk is refused by its line" {
  desk = each("desk", "desk 1", "desk 1 2 3", "desk 1, 2", "desk 1,2", "desk 1 2.5", "desk a b")
  expect refusal(hall_text + desk)
    == "line 5: expected the desk's x and y in whole centimeters, such as desk 250 400"
}

test "takes a desk up to the limit, and none beyond it" {
  vast = "-10000000 -10000000\n10000000 -10000000\n0 10000000\ndesk "
  expect parse(vast + "10000000 -10000000").desk == point(10_000_000, -10_000_000)
  expect refusal(vast + each("10000001 0", "0 -10000001", "99999999999999999999 0"))
    == "line 4: the desk can't be beyond 10,000,000 cm"
}

test "a box's or a desk's numbers are read before they're counted, and a corner's after" {
  expect refusal(hall_text + "box 10000001") == "line 5: a corner can't be beyond 10,000,000 cm"
  expect refusal(hall_text + "desk 10000001") == "line 5: the desk can't be beyond 10,000,000 cm"
  expect refusal(hall_text + "10000001")
    == "line 5: expected x and y in whole centimeters, such as 250 400"
}

test "whatever follows the desk is refused by its own line" {
  more = each("5 5", "pillar\n1 1\n9 1\n1 9", "box 1 1 9 9", "desk 50 50", "desk 7 7", "chair")
  expect refusal("{hall_text}desk 50 50\n\n{more}")
    == "line 7: no corner, pillar or second desk can follow the desk at line 5"
  expect refusal("desk 50 50\n" + hall_text)
    == "line 2: no corner, pillar or second desk can follow the desk at line 1"
}

test "a misplaced desk is refused by its line, with that of the pillar that it's in" {
  start = hall_text + "box 1 1 9 9\nbox 20 20 50 50\n\n"
  expect refusal(start + "desk 601 0") == "line 8: the desk is outside the room"
  expect refusal(start + "desk 21 21") == "line 8: the desk is inside the pillar at line 6"
}
