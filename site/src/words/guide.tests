test "each of the Guide's titles runs from its fewest stars to its most" {
  for (title, fewest, most) in [
    ("A Hole in the Ground", 21, 51),
    ("A Respectable Pit", 52, 71),
    ("A Hidden Gem", 72, 87),
    ("Dungeon of the Year", 88, 99),
    ("A Wonder of the Underworld", 100, 105),
  ] {
    for stars in fewest..=most { expect listing_for(stars).title == title }
  }
}
