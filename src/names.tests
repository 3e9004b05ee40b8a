import ./samples { name_with_plane }

test shown {
  " 山田  Zoë "                => " 山田  Zoë "
  "Joe\r\nTotal"               => "Joe\u{fffd}\u{fffd}Total"
  "Joe\u{202e}"                => "Joe\u{fffd}"
  "\u{200e}J\u{200f}oe\u{61c}" => "Joe"
}

// The library's tables clean their cells too. If the two differed, so could the report and the CSV.
test "every character is shown as a table would show it" {
  name = name_with_plane(each(0..=16))
  expect "{shown(name)}\n" == unicode.format_table([[name]], [])
}
