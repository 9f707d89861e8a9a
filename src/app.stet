// The state of the interface, and what the clerk can do to it.
import ./build_date
import ./catalog { Catalog, PartId, Quantity }
import ./fit { Answer, Car, Name, Period, Question }
import ./lookup { Lookup }
import ./offer { Offer }
import ./order { Order }
import ./placing { Attempt, Outcome }
import ./questions
import ./search { Hit }

// The ways to leave a call.
pub type Leaving = new_call | quit

// `untyped` has the choices with nothing typed. They're kept, since it can take hundreds of keys to
// page down to "something else".
pub data ValueList { detail: Name, values: List<Name>, untyped: List<Answer?> }

// What is taking the clerk's keys.
pub type Prompt =
  | closed
  | number
  | problems
  | details(List<Question>)
  | build_date
  | detail(Frozen<ValueList>)
  | sets(refusal: Text)
  | caller(is_refused: Bool)
  | drop_lines(Leaving)

pub data App {
  catalog: Frozen<Catalog>,  // as it was loaded, with the stock that placed orders leave
  order: Order = Order(),
  lookup: Lookup,                // on a catalog with the stock that the order leaves in turn
  selected: Size = 0,            // a position in the lookup's hits
  counting_time: Duration = 0s,  // spent on the results' tallies since keys were last read
  is_order_shown: Bool = false,
  selected_line: Size = 0,
  outcome: Outcome? = none,  // of placing the order, until anything changes
  prompt: Prompt = :closed,
  draft: Text = "",           // typed into a dialog
  choice: Size = 0,           // selected in a dialog
  problems: List<Text> = [],  // why the last reload failed, until one succeeds
  is_reloaded: Bool = false,  // for a moment after one succeeds

  // The details whose answers a reload forgot, with their spellings, which it may have lost too.
  to_ask_again: Map<Name, Text> = Map(),
}

pub fn App.new(take catalog: Catalog) -> App {
  loaded = Frozen.of(catalog)
  App { catalog: loaded, lookup: Lookup(loaded, Car {}, "") }
}

pub fn App.selected_hit(self) -> Hit? { @lookup.hits.get(@selected) }

// The closest number is selected whatever its group, so that Enter doesn't open a mere look-alike.
fn App.closest_hit(self) -> Size { @lookup.hits.find_min_by(hit => hit.distance()) else 0 }

pub fn App.search(edit self, typed: Str) {
  claim identical(@lookup.car, old @lookup.car) and @lookup.typed == typed
  claim @holds_the_same_as(old self)

  // No other result is a closer match than the selected one.
  claim every hit in @lookup.hits.value {
    @selected_hit() is some(chosen) and chosen.distance() <= hit.distance()
  }

  // A number that's typed with its own ? or * is selected ahead of all that those signs match.
  claim if @lookup.catalog.is_indexed() and (typed.has('?') or typed.has('*')) {
    every id: PartId, part in @lookup.catalog.parts {
      if part.is_printed_as(typed) { @selected_hit()?.part == id }
    }
  }

  @lookup.search(typed)
  @selected = @closest_hit()
}

pub fn App.select_next_group(edit self) {
  current = @selected_hit() else return
  @selected = @lookup.hits.find_where(hit => Int(hit.verdict) > Int(current.verdict)) else 0
}

pub fn App.new_call(edit self) {
  claim @lookup.car.built is none and @lookup.car.answers.is_empty() and @lookup.opened is none
  claim @order.lines.is_empty() and @shows_free_stock() and identical(@catalog, old @catalog)

  self = App { catalog: @catalog, lookup: Lookup(@catalog, Car {}, ""), problems: @problems }
}

fn App.open_dialog(edit self, take prompt: Prompt) { (@prompt, @draft, @choice) = (prompt, "", 0) }

pub fn App.list_details(edit self) {
  @open_dialog(:details(questions.all(@lookup.catalog.value, @lookup.car)))
}

pub fn App.ask(edit self, question: Question) {
  match question {
    :build_date => {
      @open_dialog(:build_date)
      if @lookup.car.built is some(period) { @draft = build_date.text(period) }
    }
    :detail(name) => {
      values = questions.values(@lookup.catalog.value, @lookup.car, name)
      untyped = questions.choices(@lookup.catalog.value, name, values, "")
      current = untyped.find(@lookup.car.answers.get(name))
      @open_dialog(:detail(Frozen.of(ValueList { detail: name, values, untyped })))

      // The list starts on the current answer. If it lacks that, as it does another vehicle's
      // value, it starts on "not known", where Enter clears the answer.
      @choice = current else 0
    }
  }
}

// The first thing that the selected part depends on, or the best offers for an opened one.
pub fn App.next_question(self) -> Question? {
  if @lookup.opened is some(page) {
    for offer in page.supply.offers {
      if offer.open_questions(@lookup.catalog.value, @lookup.car).first() is some(question) {
        return question
      }
    }
  }

  part = try (@lookup.opened?.part else @selected_hit()?.part)
  fit.open_questions(@lookup.catalog.parts[part].listings, @lookup.car).first()
}

pub fn App.set_build_date(edit self, built: Period?) {
  claim @lookup.car.built == built and @lookup.car.answers == old @lookup.car.answers
  claim @holds_the_same_as(old self)

  @set_car(Car { ..@lookup.car, built })
}

pub fn App.set_detail(edit self, name: Name, answer: Answer?) {
  claim identical(@lookup.car, questions.with_answer(old @lookup.car, name, answer))
  claim @holds_the_same_as(old self)

  if questions.is_another_car(@lookup.car, name, answer) { @to_ask_again.clear() }
  @set_car(questions.with_answer(@lookup.car, name, answer))

  // A detail that has left the list can't be answered, so its reminder goes with any answer.
  @to_ask_again.retain((detail, _) => {
    detail != name and questions.all(@lookup.catalog.value, @lookup.car).has(:detail(detail))
  })

  // With no number typed, another vehicle brings another list, which starts at its top.
  if name == fit.vehicle and @lookup.typed.is_empty() { @selected = 0 }
}

fn App.set_car(edit self, take car: Car) { @search_again(@lookup.catalog, car) }

pub fn App.replace_catalog(edit self, take catalog: Catalog) {
  claim identical(@catalog.value, catalog)
  claim identical(@lookup.car, questions.carry_over(catalog, old @lookup.car).car)
  claim @shows_free_stock() and identical(@order, old @order)

  carried = questions.carry_over(catalog, @lookup.car)
  for detail in carried.lost { @to_ask_again[detail] = @catalog.names.of(detail) }
  @catalog = Frozen.of(catalog)
  @search_again(@with_free_stock(), carried.car)
  @problems.clear()
  @is_reloaded = true
}

pub fn App.keep_catalog(edit self, take problems: List<Text>) {
  claim identical(@lookup, old @lookup) and @problems == problems
  claim @holds_the_same_as(old self)

  (@problems, @prompt, @is_reloaded) = (problems, :problems, false)
}

// The opened number's offers that can ship today, in the page's order.
pub fn App.ready_offers(self) -> List<Offer> {
  page = @lookup.opened else return []
  page.supply.offers.filter(each => each.standing() == :ready)
}

pub fn App.can_add_line(self) -> Bool {
  @lookup.opened is some(page) and page.supply.offers.any(each => each.standing() == :ready)
}

pub fn App.ask_for_sets(edit self) { @open_dialog(:sets(refusal: "")) }

pub fn App.add_line(edit self, offer: Offer, sets: Quantity) {
  claim @shows_free_stock()

  @order.add(@lookup.catalog, offer.kit, sets)
  @count_free_stock()
}

pub fn App.show_order(edit self) {
  (@is_order_shown, @selected_line, @outcome) = (true, 0, none)
}

pub fn App.remove_line(edit self) {
  claim @shows_free_stock()

  @order.remove(@selected_line)
  @selected_line = max(min(@selected_line, @order.lines.size - 1), 0)
  @count_free_stock()
}

pub fn App.ask_for_caller(edit self) { @open_dialog(:caller(is_refused: false)) }

pub fn App.finish_placing(edit self, take attempt: Attempt) {
  claim @shows_free_stock()
  claim identical(@lookup.car, questions.carry_over(attempt.catalog, old @lookup.car).car)
  claim if attempt.outcome.is_placed() {
    @order.lines.is_empty()
  } else {
    identical(@order, old @order)
  }

  Attempt { outcome, catalog } = take attempt
  if outcome.is_placed() { @order = Order() }
  @replace_catalog(catalog)
  @selected_line = if outcome is :not_clear(line) { line } else { 0 }
  @outcome = outcome
}

spec fn App.shows_free_stock(self) -> Bool {
  if @order.lines.is_empty() { return identical(@lookup.catalog, @catalog) }
  @lookup.catalog.is_left_of(@catalog, @order.totals())
}

spec fn App.holds_the_same_as(self, other: App) -> Bool {
  identical(@order, other.order)
    and identical(@catalog, other.catalog)
    and identical(@lookup.catalog, other.lookup.catalog)
}

fn App.with_free_stock(self) -> Frozen<Catalog> {
  if @order.lines.is_empty() { @catalog } else { Frozen.of(@catalog.without(@order.totals())) }
}

fn App.count_free_stock(edit self) { @search_again(@with_free_stock(), @lookup.car) }

// The selection follows its part into whichever group that now belongs to. Parts are matched by
// number, since an id only has a meaning in its own catalog.
fn App.search_again(edit self, take catalog: Frozen<Catalog>, take car: Car) {
  claim identical(@lookup.catalog, catalog) and identical(@lookup.car, car)
  claim @lookup.typed == old @lookup.typed

  // An opened number stays open for as long as it's listed, and no other takes its place.
  claim @lookup.opened?.part == match old @lookup.opened {
    none => none
    some(page) => catalog.ids_by_key.get((old @lookup).catalog.parts[page.part].key)
  }

  selected = same_part(@lookup.catalog.value, @selected_hit()?.part, catalog.value)
  opened = same_part(@lookup.catalog.value, @lookup.opened?.part, catalog.value)
  @lookup = Lookup(catalog, car, @lookup.typed)
  @selected = @lookup.hits.find_where(hit => hit.part == selected) else @closest_hit()
  if opened is some(id) { @lookup.open(id) }
  (@prompt, @outcome) = (:closed, none)
}

fn same_part(before: Catalog, id: PartId?, after: Catalog) -> PartId? {
  after.ids_by_key.get(before.parts[try id].key)
}
