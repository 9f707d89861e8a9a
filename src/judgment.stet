// Judges an order's lines against the car and the catalog as they are now.
import ./catalog { Amounts, Catalog, Quantity }
import ./fit { Car, Verdict }
import ./order { Followed, Line, Order }
import ./spelling { notice_key }

// Why a line is no longer offered. A number is given by its key, and a notice by its name.
pub type Withdrawal = number_gone(Text) | notice_gone(Text) | notice_changed(Text)

// `shortages` has how many of each of the line's parts the whole order lacks.
pub data Judgment { verdict: Verdict, shortages: Amounts, withdrawals: List<Withdrawal> }

pub fn Judgment.is_clear(self) -> Bool {
  @verdict == :fits and @shortages.is_empty() and @withdrawals.is_empty()
}

// `catalog` has the stock that placed orders leave.
pub fn of_lines(judged: Order, catalog: Catalog, car: Car) -> List<Judgment> {
  claim result.size == judged.lines.size

  // A line fits and isn't short exactly when it could be picked and put on the car.
  claim every at, line in judged.lines {
    (result[at].verdict == :fits and result[at].shortages.is_empty())
      == can_be_filled(line, judged, catalog, car)
  }

  totals = judged.totals()
  judged.lines.map(line => Judgment {
    verdict: verdict_on_kit(line.parts, catalog, car),
    shortages: shortages(line.parts, totals, catalog),
    withdrawals: withdrawals(line, catalog),
  })
}

// Each of the line's parts is listed, fits, and has enough for the whole order.
pub spec fn can_be_filled(line: Line, whole: Order, catalog: Catalog, car: Car) -> Bool {
  every key, _ in line.parts {
    catalog.ids_by_key.get(key) is some(id)
      and Int(id) < catalog.parts.size
      and fit.verdict(catalog.parts[id].listings, car) == :fits
      and whole.needs(key) <= catalog.parts[id].stock
  }
}

// A part that has left the catalog has no fitting data.
pub fn verdict_on_part(key: Str, catalog: Catalog, car: Car) -> Verdict {
  part = catalog.find(key) else return :depends
  fit.verdict(part.listings, car)
}

fn verdict_on_kit(parts: Amounts, catalog: Catalog, car: Car) -> Verdict {
  claim (result == :fits) == every key, _ in parts { verdict_on_part(key, catalog, car) == :fits }
  claim (result == :does_not_fit)
    == any key, _ in parts { verdict_on_part(key, catalog, car) == :does_not_fit }

  verdicts = parts.map((key, _) => verdict_on_part(key, catalog, car))
  if verdicts.has(:does_not_fit) { return :does_not_fit }
  if verdicts.has(:depends) { :depends } else { :fits }
}

fn shortages(parts: Amounts, totals: Amounts, catalog: Catalog) -> Amounts {
  claim result.is_empty() == every key, _ in parts {
    (totals.get(key) else 0) <= (catalog.find(key)?.stock else 0)
  }

  var lacking = Amounts()
  for key, _ in parts {
    if Quantity.of(totals[key] - (catalog.find(key)?.stock else 0)) is some(count) {
      lacking[key] = count
    }
  }

  lacking
}

fn withdrawals(line: Line, catalog: Catalog) -> List<Withdrawal> {
  var keys = line.parts.keys()
  _ = keys.push_unique(line.opened)
  keys.filter(key => catalog.find(key) is none).map(key => Withdrawal.number_gone(key))
    + line.notices.filter_map(notice => change_to(notice, catalog))
}

fn change_to(followed: Followed, catalog: Catalog) -> Withdrawal? {
  replaced = catalog.find(followed.replaced) else return :notice_gone(followed.name)
  notice = replaced.notices.first_where(each => {
    each.name == followed.name or notice_key(each.name) == notice_key(followed.name)
  }) else return :notice_gone(followed.name)

  is_same = order.by_key(catalog, notice.new_parts) == followed.new_parts
  if is_same { none } else { :notice_changed(followed.name) }
}
