// Times the pages and answers of a labeler who works alone.
import ./helpers/waits

fn main() {
  // The first 42 pages all have tests. The other 50 tests fall at random among some 2,000 pages.
  waits.check_team(size: 1, test_count: 100, skipped_each: 42)
}
