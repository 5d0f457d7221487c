import ./excursions { Side }
import ./ranking { Ranked, in_signal_order }

fn excursion(side: Side, start: F64, end: F64) -> Excursion {
  Excursion { side, start, end, depth: 1, deepest_at: start }
}

fn ranked(rank: Int, side: Side, start: F64, end: F64) -> Ranked {
  Ranked { excursion: excursion(side, start, end), rank }
}

fn sorted_and_trimmed(found: List<Ranked>) -> List<Excursion> {
  without_overlaps(in_signal_order(found))
}

test "time that two excursions share goes to the first" {
  expect sorted_and_trimmed([ranked(2, :above, 4, 9), ranked(1, :below, 0, 5)])
    == [excursion(:below, 0, 5), excursion(:above, 5, 9)]
}

test "an excursion that starts before a shorter one hands that time over, and doesn't lose it" {
  expect sorted_and_trimmed([ranked(2, :above, 4, 20), ranked(1, :below, 5, 6)])
    == [Excursion { ..excursion(:below, 4, 6), deepest_at: 5 }, excursion(:above, 6, 20)]
}

test "an excursion that ends after a shorter one still comes first, and keeps its time" {
  expect sorted_and_trimmed([ranked(2, :below, 18, 19), ranked(1, :above, 0, 20)])
    == [excursion(:above, 0, 20), excursion(:below, 20, 20)]
}
