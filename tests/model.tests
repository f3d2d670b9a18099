// A slow and plain version of the package, with no stamps, slots or blocks. Every event is told to
// every reader as it happens. It calls nothing of the package's, and only borrows its result types.
import ticks { Changes, Entity, LimitedReport, Report, Rescan }

pub type Kind = Int where 0 <= it < 3
pub type Kinds = List<Kind> where it.size <= 4
pub type Rule = present(Kind) | absent(Kind) | changed(Kind) | any_changed(Kinds)

// What makes a table tick: any write, or just a component's or an entity's coming and going.
type Activity = writes(Kind) | membership(Kind) | lives

type Routine {
  rules: List<Rule>,
  has_run: Bool = false,
  wants_rescan: Bool = false,
  known: Set<Entity> = Set(),
  interrupted: Set<Entity> = Set(),  // These didn't match at some time since the last run.
  written: Set<(Entity, Kind)> = Set(),
  ticks_slept: Map<Activity, Int> = Map(),
}

// An entry that a reader is owed, and the run that found it.
type Debt { entity: Entity, list: ListName, run: Int }
type ListName = removed | added | changed

// What a reader is owed, and the entities that it was given and hasn't since been told are removed.
type Account { runs: Int = 0, debts: List<Debt> = [], held: Set<Entity> = Set() }

pub type Model {
  pub readonly alive: Set<Entity> = Set(),
  pub readonly components: Map<(Entity, Kind), Int> = Map(),
  routines: List<Routine> = [],
  accounts: List<Account> = [],  // There's one for each routine.
  unread: Set<Activity> = Set(),
}

pub fn Model.new() -> Model { Model {} }

pub fn Model.register(edit self, rules: [Rule]) {
  @routines.push(Routine { rules: copy rules })
  @accounts.push(Account {})
}

pub fn Model.request_rescan(edit self, index: Size) { @routines[index].wants_rescan = true }

pub fn Model.spawn(edit self, entity: Entity) {
  @alive.add(entity)
  @note(:lives, entity)
}

pub fn Model.despawn(edit self, entity: Entity) -> Bool {
  if not @alive.swap_remove(entity) { return false }
  for kind in 0..3 { _ = @remove(entity, kind) }
  @note(:lives, entity)
  true
}

// An author is the position of a routine.
pub fn Model.set(edit self, entity: Entity, kind: Kind, value: Int, author: Size?) {
  is_new = not @components.has((entity, kind))
  @components[(entity, kind)] = value
  @note(:writes(kind), entity, author)
  if is_new { @note(:membership(kind), entity) }
}

pub fn Model.remove(edit self, entity: Entity, kind: Kind) -> Int? {
  value = try @components.swap_remove((entity, kind))
  @note(:writes(kind), entity)
  @note(:membership(kind), entity)
  value
}

fn Model.note(edit self, activity: Activity, entity: Entity, author: Size? = none) {
  is_tick = @unread.add(activity)
  for index in 0..@routines.size {
    is_match = @matches(@routines[index].rules, entity)
    edit routine = @routines[index]
    if is_tick { routine.ticks_slept.increment(activity) }
    if activity is :writes(kind) and index != author { routine.written.add((entity, kind)) }
    if not is_match { routine.interrupted.add(entity) }
  }
}

fn Model.matches(self, rules: [Rule], entity: Entity) -> Bool {
  @alive.has(entity) and rules.all(rule => match rule {
    :present(kind) | :changed(kind) => @components.has((entity, kind))
    :absent(kind) => not @components.has((entity, kind))
    :any_changed(_) => true
  })
}

pub fn Model.read(edit self, index: Size, limit: Int?) -> LimitedReport {
  found = @find(index)
  edit account = @accounts[index]
  report: Report = match found {
    :changes(changes) => {
      account.join(changes)
      :changes(account.give(limit else account.debts.size))
    }
    :rescan(rescan) => :rescan(account.rescan(rescan.matching))
  }

  LimitedReport { report, owed: account.debts.size }
}

fn Account.join(edit self, found: Changes) {
  @runs += 1
  for entity in found.removed {
    if not @owes(entity, :added) { @debts.push(Debt { entity, list: :removed, run: @runs }) }
    @debts.retain(debt => debt.entity != entity or debt.list == :removed)
  }

  for entity in found.added { @debts.push(Debt { entity, list: :added, run: @runs }) }
  for entity in found.changed {
    if @owes(entity, :added) or @owes(entity, :changed) { continue }
    @debts.push(Debt { entity, list: :changed, run: @runs })
  }
}

fn Account.owes(self, entity: Entity, list: ListName) -> Bool {
  @debts.any(debt => debt.entity == entity and debt.list == list)
}

fn Account.give(edit self, limit: Int) -> Changes {
  @debts.sort_by(debt => (debt.list != :removed, debt.run, debt.entity.slot))
  given = copy @debts.first_items(limit)
  @debts.remove_range(0, given.size)
  for debt in given {
    if debt.list == :removed { expect @held.swap_remove(debt.entity) }
    if debt.list == :added { expect @held.add(debt.entity) }
  }

  Changes {
    removed: listed(given, :removed),
    added: listed(given, :added),
    changed: listed(given, :changed),
  }
}

fn listed(debts: [Debt], list: ListName) -> List<Entity> {
  sorted(debts.filter(debt => debt.list == list).map(debt => debt.entity))
}

fn Account.rescan(edit self, matching: [Entity]) -> Rescan {
  removed = sorted(@held.keys().filter(entity => not matching.has(entity)))
  self = Account { held: Set.of(matching) }
  Rescan { removed, matching: copy matching }
}

// Returns what has happened since a reader's last run.
fn Model.find(edit self, index: Size) -> Report {
  rules = copy @routines[index].rules
  matching = sorted(@alive.keys().filter(entity => @matches(rules, entity)))
  routine =
    replace(edit @routines[index], Routine { rules, has_run: true, known: Set.of(matching) })
  followed = followed_by(rules)
  @unread.retain(activity => not followed.has(activity))

  known = sorted(routine.known.keys())
  has_overslept = followed.any(activity => (routine.ticks_slept.get(activity) else 0) > 60_000)
  if routine.wants_rescan or routine.has_run and has_overslept {
    return :rescan(Rescan { removed: known.filter(entity => not matching.has(entity)), matching })
  }

  stayed = known.filter(entity => not routine.interrupted.has(entity))
  :changes(Changes {
    removed: known.filter(entity => not stayed.has(entity)),
    added: matching.filter(entity => not stayed.has(entity)),
    changed: stayed.filter(entity => routine.saw_change(entity)),
  })
}

fn Routine.saw_change(self, entity: Entity) -> Bool {
  verdicts = @rules.filter_map(rule => match rule {
    :changed(kind) => some(@written.has((entity, kind)))
    :any_changed(kinds) => some(kinds.any(kind => @written.has((entity, kind))))
    :present(_) | :absent(_) => none
  })

  verdicts.has(true) and not verdicts.has(false)
}

fn followed_by(rules: [Rule]) -> List<Activity> {
  var followed = List<Activity>()
  for rule in rules {
    match rule {
      :present(kind) | :absent(kind) => followed.push(:membership(kind))
      :changed(kind) => followed.extend([:membership(kind), :writes(kind)])
      :any_changed(kinds) => for kind in kinds { followed.push(:writes(kind)) }
    }
  }

  if not rules.any(rule => rule is :present(_) | :changed(_)) { followed.push(:lives) }
  followed
}

pub fn sorted(entities: [Entity]) -> List<Entity> {
  entities.sorted_by(entity => (entity.slot, entity.generation))
}
