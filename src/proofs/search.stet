// The lemmas behind the search's claims.
part of search

proof fn among_parts(earlier: [Reading], jobs: [Reading], start: Int, end: Int) {
  require 0 <= start <= end <= jobs.size and is_among(earlier, jobs[..start])
  claim is_among(jobs[start..end] + earlier, jobs)

  prove jobs == jobs[..start] + jobs[start..end] + jobs[end..]
}
