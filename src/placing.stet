// Places an order, by adding its pick list to orders.csv. No other code writes a file.
import file_changes { Snapshot }
import io
import tasks
import ./catalog { Catalog }
import ./fit { Car }
import ./judgment
import ./load
import ./order { Order }
import ./questions
import ./sheet { Sheet }

// Another clerk only has the file for a moment, unless their program is suspended just then.
const time_to_save = 30s

// Less the umask. By default a new file would be closed to the warehouse and the other clerks.
const for_everyone = 0o666

pub type Outcome =
  | placed(number: Int)
  | unconfirmed(number: Int, error: Text)  // It's in the file, but the disk reported a failure.
  | not_reloaded
  | no_lines
  | not_clear(line: Size)  // the first that doesn't fit, is short or is no longer offered
  | not_saved(error: Text)
  | unknown(number: Int, error: Text)  // The save failed, and so did looking at what it left.

pub fn Outcome.is_placed(self) -> Bool { self is :placed(_) | :unconfirmed(_, _) }

// `catalog` is as the files now stand, so it holds the order's parts if that was placed.
pub data Attempt { outcome: Outcome, catalog: Catalog }

// Fails if the files can't be loaded.
//
// The save only goes ahead if the orders are still those that the lines were judged against. If
// another clerk got in first, the lines are judged again.
pub fn place(folder: Path, wanted: Order, car: Car, caller: Str) -> Attempt {
  claim never uses files except [files.read, save]

  // Nothing is saved unless every part fits and is free, by the very orders that it's added to, and
  // by just the answers that these files know.
  claim before save(_, was, _, _) {
    last load.from_files(files) returned loaded
      and files.orders == was
      and can_be_filled(wanted, loaded, questions.carry_over(loaded, car).car)
  }

  loop {
    files = load.read_files(folder)
    catalog = load.from_files(files)
    known = questions.carry_over(catalog, car).car
    if refusal(wanted, catalog, known) is some(outcome) { return Attempt { outcome, catalog } }
    number = catalog.last_order.checked_add(1)
      else return Attempt { outcome: :not_saved("no order number is left"), catalog }

    text = Sheet.orders.with_rows(files.orders, rows(wanted, catalog, number, caller))
    outcome = save(folder, files.orders, text, number) else continue
    if not outcome.is_placed() { return Attempt { outcome, catalog } }
    return Attempt {
      outcome,
      catalog: Catalog { ..catalog.without(wanted.totals()), last_order: number },
    }
  }
}

spec fn can_be_filled(wanted: Order, catalog: Catalog, car: Car) -> Bool {
  not wanted.lines.is_empty()
    and catalog.knows_car(car)
    and every line in wanted.lines { judgment.can_be_filled(line, wanted, catalog, car) }
}

fn refusal(wanted: Order, catalog: Catalog, car: Car) -> Outcome? {
  proved require catalog.knows_car(car)
  claim if result is none { can_be_filled(wanted, catalog, car) }

  if wanted.lines.is_empty() { return :no_lines }
  :not_clear(try judgment.of_lines(wanted, catalog, car).find_where(each => not each.is_clear()))
}

fn rows(wanted: Order, catalog: Catalog, number: Int, caller: Str) -> List<List<Text>> {
  wanted.pick_list(catalog).map(((key, total)) => {
    ["{number}", caller, wanted.label(catalog, key).number, "{total}", ""]
  })
}

// Returns none if the file is no longer as it `was`.
fn save(folder: Path, was: Text?, text: Str, number: Int) -> Outcome? {
  proved require if was is some(earlier) { text.starts_with(earlier) }

  // The earlier orders are never lost: a file is only replaced by one that starts with it.
  claim before Snapshot.replace_if_unchanged(expected, _, bytes, _) {
    match was {
      none => expected.bytes is none
      some(earlier) =>
        expected.bytes is some(kept) and kept == earlier.bytes and bytes.starts_with(kept)
    }
  }

  claim never uses files except [files.read, Snapshot.replace_if_unchanged]

  path: Path = "{folder}/{Sheet.orders.file}"
  seen = Snapshot { bytes: was.map(earlier => copy earlier.bytes) }
  tasks.limit_waits(
    time_to_save,
    () => seen.replace_if_unchanged(path, text, mode: for_everyone),
  ) catch e {
    if e.reason is :changed { return none }

    // A save can fail after the new file has taken its place. A clerk who was told that it hadn't
    // been saved would place the order twice.
    now = file_changes.snapshot(path) catch _ { return :unknown(number, e.unquoted()) }
    is_there = now.bytes is some(bytes) and bytes.starts_with(text)
    return if is_there { :unconfirmed(number, e.unquoted()) } else { :not_saved(e.unquoted()) }
  }

  :placed(number)
}
