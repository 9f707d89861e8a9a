const engine = Name("engine")
const petrol = Name("petrol")
const diesel = Name("diesel")
const hybrid = Name("hybrid")

// Days are counted from the start of March 2014.
fn days(first: Int, last: Int) -> Period { Period { first: day(first), last: day(last) } }

fn day(number: Int) -> Date {
  Date.of(2014, 2, 28)?.plus_days(number) else panic("that's a date")
}

fn with_engine(take answer: Answer) -> Car { Car { answers: Map.of_pairs([(engine, answer)]) } }

test "a car built in the month of a change is on neither side until the day is known" {
  (early, late) = (Condition.built(days(-999, 16)), Condition.built(days(17, 999)))
  verdicts: List<(Verdict, Verdict)> = [days(1, 31), days(16, 16), days(17, 17)].map(built => {
    (early.verdict(Car { built }), late.verdict(Car { built }))
  })

  expect verdicts == [(:depends, :depends), (:fits, :does_not_fit), (:does_not_fit, :fits)]
}

test "a period is only left open if some of its days are allowed and some aren't" {
  for first in 0..6 {
    for last in first..6 {
      allowed = [2, 3].count(number => first <= number <= last)
      expected: Verdict = match allowed {
        0 => :does_not_fit
        _ if allowed == last - first + 1 => :fits
        else => :depends
      }

      expect Condition.built(days(2, 3)).verdict(Car { built: days(first, last) }) == expected
    }
  }
}

test "an exclusion is unanswered until the detail is given" {
  not_diesel = Condition.detail(engine, :none_of([diesel]))
  expect not_diesel.verdict(Car {}) == :depends
  expect not_diesel.verdict(with_engine(:exactly(petrol))) == :fits
  expect not_diesel.verdict(with_engine(:exactly(diesel))) == :does_not_fit
}

test "something else only answers for the values that it ruled out" {
  car = with_engine(:other_than(Frozen.of(Set.of([petrol, diesel]))))
  expect Condition.detail(engine, :one_of([petrol])).verdict(car) == :does_not_fit
  expect Condition.detail(engine, :none_of([petrol])).verdict(car) == :fits
  expect Condition.detail(engine, :one_of([petrol, hybrid])).verdict(car) == :depends
  expect Condition.detail(engine, :none_of([hybrid])).verdict(car) == :depends
}

test "a part needs every condition of one listing" {
  car = with_engine(:exactly(petrol))
  met = Condition.detail(engine, :one_of([petrol]))
  failed = Condition.detail(engine, :one_of([diesel]))
  open = Condition.built(days(1, 9))
  expect verdict([Listing { conditions: [met, open] }], car) == :depends
  expect verdict([Listing { conditions: [open, failed] }], car) == :does_not_fit
  expect verdict([Listing { conditions: [failed] }, Listing { conditions: [met] }], car) == :fits
  expect verdict([], car) == :depends
}
