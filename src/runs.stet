// Finds a run of lines in a dialogue. This is the Knuth-Morris-Pratt search, whose time grows only
// with the number of lines, however often they repeat.
import ./spelling { Line }

pub spec fn is_run_at(lines: [Line], run: [Line], start: Int) -> Bool {
  0 <= start <= lines.size - run.size and lines[start..start + run.size] == run
}

// Returns where `run` starts in `lines`.
pub fn find_run(lines: [Line], run: [Line]) -> Int? {
  claim if result is some(start) {
    is_run_at(lines, run, start)
  } else {
    every start: Int { not is_run_at(lines, run, start) }
  }

  if run.is_empty() { return 0 }
  shifts = shifts_of(run)
  var start = 0
  for end in 0..lines.size {
    // The match so far is the longest there is.
    invariant is_first_match(lines, run, 0, start, end) and end - start < run.size

    // The run doesn't start before it.
    invariant every earlier in 0..start { not is_run_at(lines, run, earlier) }

    start = advance(lines, run, shifts, 0, start, end)
    if end + 1 - start == run.size { return start }
  }

  none
}

// Whether `run` begins with the lines from `start` to `end`.
spec fn matches(lines: [Line], run: [Line], start: Int, end: Int) -> Bool {
  0 <= start <= end <= lines.size
    and end - start <= run.size
    and lines[start..end] == run[..end - start]
}

spec fn is_first_match(lines: [Line], run: [Line], from: Int, start: Int, end: Int) -> Bool {
  from <= start
    and matches(lines, run, start, end)
    and every earlier in from..start { not matches(lines, run, earlier, end) }
}

// Once `at + 1` of the run's lines have matched, the next match starts `shifts[at]` later or more.
spec fn are_shifts(run: [Line], shifts: [Int]) -> Bool {
  every at, shift in shifts { is_first_match(run, run, 1, shift, at + 1) }
}

fn shifts_of(run: [Line]) -> List<Int> {
  proved require run.size > 0
  claim result.size == run.size and are_shifts(run, result)

  var shifts: List<Int> = [1]
  for end in 1..run.size {
    shifts.push(advance(run, run, shifts, 1, shifts[end - 1], end))
  }

  shifts
}

// Returns where the first match starts, once it has to take in the line at `end`.
fn advance(lines: [Line], run: [Line], shifts: [Int], from: Int, first: Int, end: Int) -> Int {
  proved require is_first_match(lines, run, from, first, end) and are_shifts(run, shifts)
  proved require end < lines.size and end - first < run.size and end - first <= shifts.size
  claim result >= first and is_first_match(lines, run, from, result, end + 1)

  var start = first
  while lines[end] != run[end - start] {
    invariant every earlier in from..start { not matches(lines, run, earlier, end + 1) }

    if start == end { return end + 1 }
    shift = shifts[end - start - 1]
    prove every skipped in start + 1..start + shift { not matches(lines, run, skipped, end) } by {
      match_within_match(lines, run, start, skipped - start, end)
    }

    start += shift
  }

  start
}

proof fn match_within_match(lines: [Line], run: [Line], start: Int, shift: Int, end: Int) {
  require matches(lines, run, start, end), 0 <= shift <= end - start
  claim matches(lines, run, start + shift, end) == matches(run, run, shift, end - start)
}
