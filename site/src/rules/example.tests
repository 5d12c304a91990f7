import ./helpers { march }
import ./plan

test "the example tells the same story on every day of the week" {
  today = march(each(1..=7))
  expect plan.standings(on(today), today).map(it => it.outlook)
    == [:uncertain, :safe, :best_offer, :outranked, :outranked, :closed]
}
