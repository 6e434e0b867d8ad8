import ./parse

test "what's left after some minutes, with no readings" {
  (line, minutes, left) = each(
    ("18C hold 48h; drop 2", 0, "18C hold 48h; drop 2"),
    ("18C hold 48h; drop 2", 1679, "18C hold 20h1m; drop 2"),
    ("18C hold 48h; drop 2", 2879, "18C hold 1m; drop 2"),
    ("18C hold 48h; drop 2", 2880, "2C"),
    ("18C; +1/12h to 21; hold 1d", 1140, "19C +1/12h to 21 next in 5h; hold 1d"),
    ("18C; +1/12h to 21; hold 1d", 1440, "20C +1/12h to 21; hold 1d"),
    ("18C; +1/12h to 21", 2160, "21C"),
    ("21C hold stable 48h", 1200, "21C hold 28h and until stable 48h"),
    ("21C hold stable 48h", 9000, "21C until stable 48h"),
    ("18C until SG<1.020; drop 2", 9000, "18C until SG<1.020; drop 2"),
  )
  steps = parse.parse(line).steps
  expect remaining(steps, progress.follow(steps, 0, [], minutes)) == parse.parse(left).steps
}
