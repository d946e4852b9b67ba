// A part is a run of a sentence's marks between two joiners, such as commas and conjunctions.

import ./marks { Mark }

// Finds the first mark of the part that `at` is in.
pub fn part_start(marks: [Mark], at: Int) -> Int {
  1 + (marks[..at].find_last_where(mark => mark.class() is :joiner) else -1)
}

// Finds the joiner that ends the part that `at` is in, or else the end of the marks.
pub fn part_end(marks: [Mark], at: Int) -> Int {
  at + (marks[at..].find_where(mark => mark.class() is :joiner) else (marks.size - at))
}
