fn listed(text: Str) -> List<Month>? { (try Months.read(text)).list }

expect listed("jun-aug") == [6, 7, 8]
expect listed("November - February, apr") == [1, 2, 4, 11, 12]
expect listed("may-may") == [5]
expect listed(each("", "summer", "jun-", "jun,", "jun-jul-aug", "ju")) is none
expect "{span(11, 2).union(span(4, 4))}" == "Apr, Nov-Feb"
expect span(6, 8).others() == span(9, 5)
expect span(3, 2).is_all_year()

test "months read back as they're shown" (spans: List<(Month, Month)>, month: Month) {
  var months = span(month, month)
  for (first, last) in spans { months = months.union(span(first, last)) }
  expect Months.read("{months}") == months
}
