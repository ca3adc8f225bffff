import ./samples { Sample, comb, pinwheel }

test "a count that matches the lower bound is called the minimum" {
  expect verdict(Plan(comb(3))) == "The whole floor is seen from 3 posts, and that is the minimum."
}

test "a count above the lower bound isn't" {
  // This room does need two posts, but any two of its points can be seen from one place.
  expect verdict(Plan(pinwheel()))
    == "The whole floor is seen from 2 posts, with none to spare. "
      + "Another plan might need fewer, but not fewer than 1."
}

test "a report only speaks of a minimum if it has a marker for each post" (sample: Sample) {
  text = report(Plan(sample.room()), has_maps: false)
  expect text.contains("minimum") == (text.count("Post ") == max(text.count("Marker "), 1))
}
