// Decides whether a part fits a car, of which only some details may be known.
import time { Date }

// A detail, such as the engine, or one of its values. Different spellings have the same Name.
pub type Name = distinct Text

// The make and model are a detail like any other.
pub const vehicle = Name("vehicle")

// The days from `first` to `last`, both included.
pub data Period { first: Date, last: Date } where first <= last

pub const all_time = Period {
  first: Date { year: 0, month: 1, day: 1 },
  last: Date { year: 9999, month: 12, day: 31 },
}

pub type Choice = one_of(List<Name>) | none_of(List<Name>)
pub type Condition = built(Period) | detail(Name, Choice)

// A part fits a car that meets every condition of one of its listings.
pub data Listing { conditions: List<Condition> }

// "Something else" keeps the values that it ruled out, since a later catalog may ask about others.
// There can be thousands, and each listing looks its own up in them.
pub type Answer = exactly(Name) | other_than(Frozen<Set<Name>>)

// What the caller has said so far. The car was built on some day in `built`.
pub data Car { built: Period? = none, answers: Map<Name, Answer> = Map() }

pub type Verdict = fits | depends | does_not_fit

pub fn Condition.verdict(self, car: Car) -> Verdict {
  claim if result == :fits { is_answered(self, car) }
  claim if is_answered_exactly(self, car) { result != :depends }
  claim every real: RealCar {
    if could_be(car, real) {
      (result != :fits or meets(real, self)) and (result != :does_not_fit or not meets(real, self))
    }
  }

  match self {
    :built(allowed) => period_verdict(allowed, car.built else return :depends)
    :detail(name, choice) => choice_verdict(choice, car.answers.get(name) else return :depends)
  }
}

fn period_verdict(allowed: Period, built: Period) -> Verdict {
  if allowed.first <= built.first and built.last <= allowed.last { return :fits }
  if built.last < allowed.first or allowed.last < built.first { return :does_not_fit }
  :depends
}

fn choice_verdict(choice: Choice, answer: Answer) -> Verdict {
  is_met = match choice {
    :one_of(values) => answer.is_among(values) else return :depends
    :none_of(values) => not (answer.is_among(values) else return :depends)
  }

  if is_met { :fits } else { :does_not_fit }
}

// Returns none if the answer doesn't say.
fn Answer.is_among(self, values: [Name]) -> Bool? {
  match self {
    :exactly(value) => values.has(value)
    :other_than(ruled_out) => if values.all(value => ruled_out.has(value)) { false } else { none }
  }
}

pub fn Listing.verdict(self, car: Car) -> Verdict {
  claim (result == :fits) == every each in @conditions { each.verdict(car) == :fits }
  claim (result == :does_not_fit) == any each in @conditions { each.verdict(car) == :does_not_fit }

  if @conditions.any(condition => condition.verdict(car) == :does_not_fit) { return :does_not_fit }
  if @conditions.all(condition => condition.verdict(car) == :fits) { :fits } else { :depends }
}

// Whether this listing could be for the car's vehicle, whatever its other conditions say.
pub fn Listing.allows_vehicle(self, car: Car) -> Bool {
  not @conditions.any(condition => {
    condition is :detail(name, _) and name == vehicle and condition.verdict(car) == :does_not_fit
  })
}

// The verdict on a part that has these listings. With none, it might fit any car.
pub fn verdict(listings: [Listing], car: Car) -> Verdict {
  claim (result == :fits) == any listing in listings { listing.verdict(car) == :fits }
  claim (result == :does_not_fit)
    == (not listings.is_empty()
      and every listing in listings { listing.verdict(car) == :does_not_fit })

  // A part only fits by a listing in which every condition has been answered.
  claim if result == :fits {
    any listing in listings {
      every each in listing.conditions { is_answered(each, car) }
    }
  }

  // It's only ruled out by something that the caller said, and never for want of fitting data.
  claim if result == :does_not_fit {
    any listing in listings {
      any each in listing.conditions {
        is_answered(each, car) and each.verdict(car) == :does_not_fit
      }
    }
  }

  // Whatever the missing details turn out to be, the mechanic wasn't misled.
  claim every real: RealCar {
    if result == :fits and could_be(car, real) { really_fits(listings, real) }
  }

  claim every real: RealCar {
    if result == :does_not_fit and could_be(car, real) { not really_fits(listings, real) }
  }

  if listings.is_empty() { return :depends }
  if listings.any(listing => listing.verdict(car) == :fits) { return :fits }
  if listings.any(listing => listing.verdict(car) == :depends) { :depends } else { :does_not_fit }
}

pub type Question = build_date | detail(Name)

// Returns what to ask the caller in order to settle a part that has these listings.
pub fn open_questions(listings: [Listing], car: Car) -> List<Question> {
  // There's always something to ask about a part that depends on a detail, unless it has no fitting
  // data, and nothing is asked in vain.
  claim result.is_empty() == (listings.is_empty() or verdict(listings, car) != :depends)
  claim every question in result {
    any listing in listings {
      listing.verdict(car) == :depends and any each in listing.conditions {
        each.verdict(car) == :depends and is_about(question, each)
      }
    }
  }

  var questions = List<Question>()
  if verdict(listings, car) != :depends { return questions }
  for listing in listings {
    if listing.verdict(car) != :depends { continue }
    for at, condition in listing.conditions {
      invariant not questions.is_empty()
        or every each in listing.conditions[..at] { each.verdict(car) != :depends }

      if condition.verdict(car) != :depends { continue }
      _ = questions.push_unique(match condition {
        :built(_) => :build_date
        :detail(name, _) => :detail(name)
      })
    }
  }

  questions
}

// The car in the workshop, with the details that the caller didn't give.
data RealCar { built: Date, details: Map<Name, Name> }

spec fn is_answered(condition: Condition, car: Car) -> Bool {
  match condition {
    :built(_) => car.built is not none
    :detail(name, _) => car.answers.has(name)
  }
}

spec fn is_about(question: Question, condition: Condition) -> Bool {
  match condition {
    :built(_) => question == :build_date
    :detail(name, _) => question == :detail(name)
  }
}

spec fn is_answered_exactly(condition: Condition, car: Car) -> Bool {
  match condition {
    :built(_) => car.built is some(period) and period.first == period.last
    :detail(name, _) => car.answers.get(name) is some(:exactly(_))
  }
}

spec fn has_one_of(real: RealCar, name: Name, values: [Name]) -> Bool {
  real.details.get(name) is some(value) and values.has(value)
}

spec fn could_be(car: Car, real: RealCar) -> Bool {
  (if car.built is some(period) { period.first <= real.built <= period.last } else { true })
    and every name, answer in car.answers {
      match answer {
        :exactly(value) => real.details.get(name) == some(value)
        :other_than(values) => not (real.details.get(name) is some(value) and values.has(value))
      }
    }
}

spec fn meets(real: RealCar, condition: Condition) -> Bool {
  match condition {
    :built(period) => period.first <= real.built <= period.last
    :detail(name, :one_of(values)) => has_one_of(real, name, values)
    :detail(name, :none_of(values)) => not has_one_of(real, name, values)
  }
}

spec fn really_fits(listings: [Listing], real: RealCar) -> Bool {
  any listing in listings {
    every condition in listing.conditions { meets(real, condition) }
  }
}
