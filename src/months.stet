// Sets of months, which are the finest unit of time that claims and records deal in.

pub type Month = Int where 1 <= it <= 12

// In calendar order, with no month twice.
pub type Months { pub readonly list: List<Month> }

const names: List<Text> = [
  "January", "February", "March", "April", "May", "June",
  "July", "August", "September", "October", "November", "December",
]

fn months_where(is_included: fn(Month) -> Bool) -> Months {
  var list = List<Month>()
  for month in 1..=12 {
    if is_included(month) { list.push(month) }
  }

  Months { list }
}

pub fn all_year() -> Months { months_where(_ => true) }

// Includes both ends, and runs over the new year if `last` comes before `first`.
pub fn span(first: Month, last: Month) -> Months {
  months_where(month => {
    if first <= last { first <= month <= last } else { month >= first or month <= last }
  })
}

pub fn Months.has(self, month: Month) -> Bool { @list.has(month) }

pub fn Months.is_all_year(self) -> Bool { @list.size == 12 }

pub fn Months.union(self, other: Months) -> Months {
  months_where(month => @has(month) or other.has(month))
}

pub fn Months.others(self) -> Months {
  claim every month: Month { result.list.has(month) != @list.has(month) }

  months_where(month => not @has(month))
}

pub fn Months.without(self, other: Months) -> Months {
  months_where(month => @has(month) and not other.has(month))
}

// From the start of these months to the end of the others, as in "spring to autumn".
pub fn Months.through(self, last: Months) -> Months {
  from = @list.first_where(month => not @has(before(month))) else return self
  to = last.list.first_where(month => not last.has(after(month))) else return @union(last)
  span(from, to)
}

// Reads a month's English name, or its first three letters.
pub fn parse_month(text: Str) -> Month? {
  at = try names.find_where(name => {
    text.equals_no_case_ascii(name) or text.equals_no_case_ascii(name.first_bytes(3))
  })

  Month.of(at + 1)
}

pub Months is FromText {
  misfit = "must be months, such as jun-aug or apr, nov-feb"

  fn read(text: Str) -> Months? {
    var months = Months { list: [] }
    for part in text.split(',') {
      (first, last) = part.cut('-')
      from = try parse_month(first.trim())
      to = try parse_month((last else first).trim())
      months = months.union(span(from, to))
    }

    months
  }
}

pub Months is Shown {
  fn text(self) -> Text {
    if @is_all_year() { return "Jan-Dec" }
    var runs = List<Text>()
    for first in @list {
      if @has(before(first)) { continue }
      var last = first
      while @has(after(last)) { last = after(last) }
      runs.push(
        if first == last { short_name(first) } else { "{short_name(first)}-{short_name(last)}" }
      )
    }

    runs.join(", ")
  }
}

fn before(month: Month) -> Month {
  if month == 1 { 12 } else { month - 1 }
}

fn after(month: Month) -> Month {
  if month == 12 { 1 } else { month + 1 }
}

fn short_name(month: Month) -> Text { names[month - 1].first_bytes(3) }
