// Times the pages and answers of the largest team, in which a test has up to 200 votes, and a real
// item one or two.
import ./helpers/waits

fn main() {
  // The trial takes two pages.
  waits.check_team(size: 200, test_count: 20, skipped_each: 2)
}
