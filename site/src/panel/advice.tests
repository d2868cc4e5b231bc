expect on_beams(Optics()) is none
expect on_beams(Optics { lasers: [] }) == "Every laser is off, so nothing slows the atoms."
expect on_beams(Optics { ..Optics(), tuning: 0 })?.starts_with("This close") == true
expect on_beams(Optics { ..Optics(), twist: -12 })?.ends_with("whirlpool.") == true

expect on_cooling(-36, 1400).starts_with("The swarm is cooling.")
expect on_cooling(-36, 300).starts_with("Slide the tuning")
expect on_cooling(-12, 40).ends_with("step 2.")

expect on_catching(3, 900) == "Most atoms are still too fast to catch."
expect on_catching(20, 40) == "Slow atoms are falling into the traps."
expect on_catching(50, 40).ends_with("step 3.")

expect on_arranging(200, 0, 0) == "Draw on the grid, or pick a picture."
expect on_arranging(200, 90, 50) == "50 of 90 are in place."
expect on_arranging(200, 230, 200).starts_with("The picture needs 30 more.")
