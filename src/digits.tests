fn near(units: Int) -> Expansion {
  Expansion { is_negative: units < 0, units: Number(units.abs()), places: 5, is_exact: false }
}

expect settled(near(314_159), 3) == "3.141"
expect settled(near(314_159), 0) == "3"
expect settled(near(314_101), 3) == "3.141"
expect settled(near(314_198), 3) == "3.141"
expect settled(near(each(314_100, 314_199, 0)), 3) is none
expect settled(near(314_159), 5) is none
expect settled(Expansion { ..near(314_100), is_exact: true }, 3) == "3.141"

// The sign is there from the start, so that more digits don't add it.
expect settled(near(-42), 2) == "-0.00"

expect nearby_boundary(near(each(199_999, 200_000)), 3) == "2"
expect nearby_boundary(near(-124_999), 3) == "-1.25"
expect nearby_boundary(near(9_999_999), 3) == "100"
expect nearby_boundary(Expansion { ..near(0), is_negative: true }, 3) == "0"
