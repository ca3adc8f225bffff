// These tests run the real main on a simulated machine.
import sim
import server/scenarios { CommandResult, read_file, run_command, write_file }
import ./samples { Sample, hall_text, hall_with_bays, tee_text }

const ell = "0 0\n600 0\n600 200\n200 200\n200 500\n0 500\n"

fn with_tool(scene: fn()) {
  scenarios.run(main, autostart: false, files: [("ell.txt", ell)], scene)
}

fn outline_text(room: Room) -> Text { room.outline.corners.map(p => "{p.x} {p.y}\n").join("") }

// What --brief prints for a plan that's the minimum.
fn brief(room: Str, posts: Str) -> CommandResult {
  CommandResult {
    stdout: "The room has {room} of floor.\n"
      + "The whole floor is seen from {posts}, and that is the minimum.\n",
  }
}

// Input and options

const ell_report = """
  The room has 6 corners and 18.00 m² of floor.
  Cutting it into triangles and three-coloring the corners gave 1 post.
  Dropping spare posts left 1, and exchanging posts left 1.

  Post 1 is at (200, 200), and sees 18.00 m².
    During its break 18.00 m² goes unseen, including the spot (267, 67).

  Lower bound: 1, since any room needs a post.

  The whole floor is seen from 1 post, and that is the minimum.

  """

test "reads a file or standard input" with scenarios {
  with_tool(() => {
    expect run_command("ell.txt --no-maps") == CommandResult { stdout: ell_report }
    expect run_command("", input: ell) == run_command("ell.txt")
  })
}

const windows_u_report: Str = embed "golden/windows_u.txt"

test "reads a Windows file whose corners go clockwise and end with the first" with scenarios {
  input = "\u{feff}# clockwise\r\n0, 0\r\n0, 600\r\n200, 600\r\n200, 200\r\n"
    + "700, 200\r\n700, 600\r\n900, 600\r\n900, 0\r\n0, 0\r\n"
  with_tool(() => {
    expect run_command("--no-maps", input: input) == CommandResult { stdout: windows_u_report }
  })
}

test "maps are printed unless --no-maps is given" with scenarios {
  with_tool(() => { expect run_command("ell.txt").stdout.contains("|####") })
}

test "--brief prints the first and last lines, and --svg still saves everything" with scenarios {
  with_tool(() => {
    expect run_command("--brief --svg brief.svg", input: ell)
      == brief("6 corners and 18.00 m²", "1 post")

    _ = run_command("--svg full.svg", input: ell)
    expect read_file("brief.svg") is some(svg) and read_file("full.svg") == svg
  })
}

// Refused layouts

test "a bad outline exits with 1, and a missing file with 2" with scenarios {
  with_tool(() => {
    expect run_command("", input: "0 0\n5 5\n")
      == CommandResult { exit_code: 1, stderr: "attendants: a room needs at least 3 corners\n" }
    expect run_command("x")
      == CommandResult { exit_code: 2, stderr: "attendants: \"x\": no such file or folder\n" }
  })
}

test "a bad layout exits with 1, prints no plan and names its line" with scenarios {
  (input, line) = each(
    (hall_text + "pillar\n300 0\n340 40\n260 40\n", 5),
    (ell + "box 300 300 340 340\n", 7),
    (hall_text + "box 280 180 320 220\nbox 100 100 500 300\n", 6),
    (hall_text + "box 280 180 320 220\n100 100\n", 6),
    (ell + "desk 201 201\n", 7),
    (hall_text + "box 280 180 320 220\ndesk 281 200\n", 6),
    (hall_text + "desk 100 100\ndesk 500 300\n", 6),
    (hall_text + "desk 100\n", 5),
    (hall_text + "Desk 300 0\n", 5),
  )
  with_tool(() => {
    write_file("bad.txt", input)
    refused = run_command("", input: input)
    expect run_command("bad.txt") == refused
    expect refused.exit_code == 1 and refused.stdout == ""
    expect refused.stderr.starts_with("attendants: line {line}: ")
  })
}

test "a malformed line is refused before a bad outline, and that before a pillar" with scenarios {
  layout = "0 0\n600 400\n600 0\n0 400\nbox 700 0 800 90\n"
  (input, fault) =
    each((layout + "desk 1.5 2\n", "line 6: expected the desk's"), (layout, "runs into the wall"))
  with_tool(() => {
    refused = run_command("", input: input)
    expect refused.exit_code == 1 and refused.stdout == "" and refused.stderr.contains(fault)
  })
}

// Plans without a desk

const cooperative: [u8] = embed "../examples/cooperative.txt"

// README.md shows this.
const cooperative_report = """
  The room has 28 corners and 153.92 m² of floor.
  Cutting it into triangles and three-coloring the corners gave 9 posts.
  Dropping spare posts left 6, and exchanging posts left 4.

  Post 1 is at (300, 880), and sees 53.97 m².
    During its break 3.92 m² goes unseen, including the spot (116, 955).

  Post 2 is at (520, 668), and sees 70.57 m².
    During its break 19.25 m² goes unseen, including the spot (130, 288).

  Post 3 is at (1099, 948), and sees 51.51 m².
    During its break 24.26 m² goes unseen, including the spot (1220, 747).

  Post 4 is at (1111, 165), and sees 71.57 m².
    During its break 27.92 m² goes unseen, including the spot (1736, 887).

  Lower bound: 4, since nobody can see two of these markers from anywhere:
    Marker 1 is at (0, 520).
    Marker 2 is at (150, 870).
    Marker 3 is at (760, 980).
    Marker 4 is at (1075, 285).

  The whole floor is seen from 4 posts, and that is the minimum.

  """

test "the example's posts are dropped and exchanged down to the minimum" with scenarios {
  with_tool(() => {
    expect run_command("--no-maps", input: cooperative)
      == CommandResult { stdout: cooperative_report }
  })
}

test "a hall with four bays gets its minimum" with scenarios {
  bays = "0 0\n700 0\n700 1300\n600 1300\n600 1000\n500 1000\n500 1300\n400 1300\n"
    + "400 1000\n300 1000\n300 1300\n200 1300\n200 1000\n100 1000\n100 1300\n0 1300\n"
  with_tool(() => {
    expect run_command("--brief", input: bays) == brief("16 corners and 82.00 m²", "3 posts")
  })
}

const twelve_bays_report: Str = embed "golden/twelve_bays.txt"

test "posts are spread out along a hall with twelve bays" with scenarios {
  input = outline_text(hall_with_bays(12))
  with_tool(() => {
    expect run_command("--no-maps", input: input) == CommandResult { stdout: twelve_bays_report }
  })
}

test "rooms with pillars get their minimum" with scenarios {
  with_tool(() => {
    expect run_command("--brief", input: hall_text + "box 280 180 320 220\n")
      == brief("4 corners, 1 pillar and 23.84 m²", "2 posts")

    write_file(
      "show.txt",
      "0 0\n1200 0\n1200 800\n0 800\n0 0\n\npillar  # a slanted display wall\n"
        + "300, 200\n294, 209\n894, 609\n900, 600\n300, 200\n",
    )
    expect run_command("show.txt --brief") == brief("4 corners, 1 pillar and 95.22 m²", "2 posts")

    two = "0 0\n1000 0\n1000 400\n0 400\n"
      + "pillar\n100 100\n450 100\n450 300\n100 300\nbox 900 100 550 300\n"
    expect run_command("--brief", input: two)
      == brief("4 corners, 2 pillars and 26.00 m²", "3 posts")
  })
}

const show: [u8] = embed "../examples/show.txt"

// README.md shows this.
test "the example with pillars gets its minimum" with scenarios {
  with_tool(() => {
    expect run_command("--brief", input: show)
      == brief("4 corners, 2 pillars and 81.10 m²", "2 posts")
  })
}

// README.md gives this as a limit.
test "the order of two boxes can change a count that isn't called the minimum" with scenarios {
  (wide, thin) = ("box 100 100 150 200\n", "box 50 100 60 200\n")
  with_tool(() => {
    expect run_command("--brief", input: hall_text + wide + thin).stdout
      .contains("from 3 posts, with none to spare.")
    expect run_command("--brief", input: hall_text + thin + wide)
      == brief("4 corners, 2 pillars and 23.40 m²", "2 posts")
  })
}

// Plans with a desk

test "rooms with a desk get their minimum" with scenarios {
  with_tool(() => {
    expect run_command("--brief", input: hall_text + "desk 300 0\n")
      == brief("4 corners and 24.00 m²", "1 post, counting the desk")
    expect run_command("", input: hall_text + "desk 300 0\n").stdout
      .contains("\nPost 1 is at the desk, (300, 0), and sees 24.00 m².\n")

    write_file("shop.txt", ell + "desk 137 61  # by the door\n\n# end\n")
    expect run_command("shop.txt --brief")
      == brief("6 corners and 18.00 m²", "1 post, counting the desk")

    expect run_command("--brief", input: hall_text + "box 280 180 320 220\ndesk 50 50\n")
      == brief("4 corners, 1 pillar and 23.84 m²", "2 posts, counting the desk")

    u = "-450 -100\n450 -100\n450 500\n250 500\n250 100\n-250 100\n-250 500\n-450 500\n"
    expect run_command("--brief", input: u + "desk -313 -39\n")
      == brief("8 corners and 34.00 m²", "2 posts, counting the desk")
  })
}

const shop: [u8] = embed "../examples/shop.txt"

// README.md shows this.
test "the example with a desk gets its minimum" with scenarios {
  with_tool(() => {
    expect run_command("--brief", input: shop)
      == brief("8 corners and 34.00 m²", "2 posts, counting the desk")
  })
}

const desk_and_pillar_report: Str = embed "golden/desk_and_pillar.txt"

test "a full report names the desk, and has a map for each post" with scenarios {
  input = "0 0\n1200 0\n1200 300\n0 300\nbox 500 100 700 200\ndesk 60 150\n"
  with_tool(() => {
    expect run_command("", input: input) == CommandResult { stdout: desk_and_pillar_report }
  })
}

test "a desk that adds only its own post gets it" with scenarios {
  with_tool(() => {
    expect run_command("--brief", input: ell + "desk 550 100\n") == CommandResult {
      stdout: "The room has 6 corners and 18.00 m² of floor.\n"
        + "The whole floor is seen from 2 posts, counting the desk, with none to spare. "
        + "Another plan might need fewer, but not fewer than 1.\n",
    }
  })
}

const desk_among_boxes_report: Str = embed "golden/desk_among_boxes.txt"

test "a desk at one of the plan's own posts adds none" with scenarios {
  layout = "0 240\n150 240\n150 340\n0 340\n"
    + "box 135 310 140 325\nbox 70 270 80 280\nbox 45 255 70 265\nbox 10 260 30 270\n"
  with_tool(() => {
    expect run_command("", input: layout).stdout.contains(" is at (36, 260), ")
    expect run_command("--brief", input: layout + "desk 36 260\n")
      == brief("4 corners, 4 pillars and 1.44 m²", "3 posts, counting the desk")

    boxes = hall_text + "box 100 50 200 150\nbox 300 250 310 350\nbox 350 200 450 210\n"
    plain = run_command("", input: boxes).stdout
    expect plain.contains(" is at (310, 240), ") and plain.contains("from 3 posts, ")
    expect run_command("--brief", input: boxes + "desk 310 240\n").stdout
      .contains("from 3 posts, counting the desk, ")
    expect run_command("--no-maps", input: boxes + "desk 310 240\n")
      == CommandResult { stdout: desk_among_boxes_report }
  })
}

const desk_without_post_report: Str = embed "golden/desk_without_post.txt"

test "a desk that would cost extra volunteers gets no post, and isn't counted" with scenarios {
  input = tee_text + "desk -60 111\n"
  verdict = "The whole floor is seen from 1 post, not counting the desk, and that is the minimum."
  with_tool(() => {
    expect run_command("--brief", input: input)
      == brief("8 corners and 109.96 m²", "1 post, not counting the desk")
    expect run_command("--no-maps", input: input)
      == CommandResult { stdout: desk_without_post_report }
    expect run_command("--svg plan.svg", input: input).stdout.ends_with("\n{verdict}\n")
    expect read_file("plan.svg") is some(svg) and svg.contains(">{verdict}</text>")
  })
}

// Saving pictures

test "--svg saves the pictures as well" with scenarios {
  with_tool(() => {
    expect run_command("ell.txt --svg plan.svg") == run_command("ell.txt")
    expect read_file("plan.svg") is some(svg) and svg.contains("Post 1 at (200, 200)")
  })
}

test "pictures that can't be saved exit with 3, and no plan is printed" with scenarios {
  (source, input) = each(("ell.txt", ""), ("", hall_text))
  with_tool(() => {
    run = run_command("{source} --svg nowhere/plan.svg", input: input)
    expect run.exit_code == 3 and run.stdout == "" and run.stderr.contains("output was lost")
  })
}

// The files that pictures may replace

const svg_refusal = CommandResult {
  exit_code: 2,
  stderr: "attendants: --svg only replaces a file that's empty or begins with <svg\n",
}

test "--svg replaces a file just if it's empty or begins with <svg" (rest: List<u8>)
    with scenarios {
  start =
    each("", "<svg", "<svg width='10' height='10'>\n</svg>\n", "<sv", "<SVG", " <svg", hall_text)
  contents = concat([start, rest])
  with_tool(() => {
    write_file("plan.svg", contents)
    run = run_command("--brief --svg plan.svg", input: hall_text)
    if contents.is_empty() or contents.starts_with("<svg") {
      expect run == run_command("--brief", input: hall_text)
      expect read_file("plan.svg") is some(svg) and svg.contains("Post 1 at ")
    } else {
      expect run == svg_refusal
      expect scenarios.read_file_bytes("plan.svg") == contents
    }
  })
}

test "--svg replaces the same files wherever the room comes from" (sample: Sample) with scenarios {
  outline = outline_text(sample.room())
  (source, input) = each(("room.txt", ""), ("ell.txt", ""), ("", outline[..]), ("", ell))
  target = each("room.txt", "./room.txt", "ell.txt", "./ell.txt", "old.svg", "empty.svg", "new.svg")
  with_tool(() => {
    write_file("room.txt", "# As measured\n" + outline)
    write_file("old.svg", "<svg/>\n")
    write_file("empty.svg", "")
    run = run_command("{source} --svg {target}", input: input)

    expect read_file("room.txt") == "# As measured\n" + outline and read_file("ell.txt") == ell
    if target.ends_with(".svg") {
      expect run.exit_code == 0 and read_file(target) is some(svg) and svg.ends_with("</svg>\n")
    } else {
      expect run == svg_refusal
    }
  })
}

test "--svg leaves measurements alone, whether or not they're a good layout" with scenarios {
  contents = each(
    hall_text + "box 1 1 9 9",
    hall_text + "pillar\n1 1\n9 1\n1 9",
    hall_text + "box 0 0 9 9",
    hall_text + "box 1 1",
    hall_text + "pillar",
    hall_text + "desk 1 1",
    hall_text + "box 1 1 9 9\ndesk 0 0",
    hall_text + "desk -1 0",
    hall_text + "desk",
    hall_text + "desk 1 1\n5 5",
    hall_text + "Desk 300 0\n",
    "north wall 600, east wall 400\n",
  )
  (args, input) = each(("ell.txt", ""), ("hall.txt --brief", ""), ("--brief", hall_text))
  with_tool(() => {
    write_file("hall.txt", hall_text)
    write_file("measured.txt", contents)
    expect run_command("{args} --svg measured.txt", input: input) == svg_refusal
    expect read_file("measured.txt") == contents
  })
}

test "--svg leaves alone a file that it can't read, and exits with 3" with scenarios {
  with_tool(() => {
    write_file("locked.txt", ell)
    scenarios.main_host().edit_disk(disk => { disk.denied = ["locked.txt"] })
    expect run_command("--svg locked.txt", input: ell) == CommandResult {
      exit_code: 3,
      stderr: "attendants: can't check --svg: \"locked.txt\": access is denied\n",
    }
  })
}

test "--svg leaves alone a file that's saved during the search" with scenarios {
  with_tool(() => {
    // The first file operation finds that there's no new.txt, and the second follows the search.
    (run, _) = sim.pause_at_file_operation(
      2,
      1m,
      () => run_command("--svg new.txt", input: hall_text),
      _ => write_file("new.txt", ell),
    )

    expect run == svg_refusal
    expect read_file("new.txt") == ell
  })
}
