// A slow and plain version of the package, with no stamps, slots or blocks. Every event is told to
// every reader as it happens. It calls nothing of the package's, and only borrows its result types.
import ticks { Changes, Entity, Report, Rescan }

pub type Kind = Int where 0 <= it < 3
pub type Kinds = List<Kind> where it.size <= 4
pub type Rule = present(Kind) | absent(Kind) | changed(Kind) | any_changed(Kinds)

// What makes a table tick: any write, or just a component's or an entity's coming and going.
type Activity = writes(Kind) | membership(Kind) | lives

type Routine {
  rules: List<Rule>,
  has_run: Bool = false,
  wants_rescan: Bool = false,
  known: Set<Entity> = Set(),
  interrupted: Set<Entity> = Set(),  // These didn't match at some time since the last run.
  written: Set<(Entity, Kind)> = Set(),
  ticks_slept: Map<Activity, Int> = Map(),
}

pub type Model {
  pub readonly alive: Set<Entity> = Set(),
  pub readonly components: Map<(Entity, Kind), Int> = Map(),
  routines: List<Routine> = [],
  unread: Set<Activity> = Set(),
}

pub fn Model.new() -> Model { Model {} }

pub fn Model.register(edit self, rules: [Rule]) { @routines.push(Routine { rules: copy rules }) }

pub fn Model.request_rescan(edit self, index: Size) { @routines[index].wants_rescan = true }

pub fn Model.spawn(edit self, entity: Entity) {
  @alive.add(entity)
  @note(:lives, entity)
}

pub fn Model.despawn(edit self, entity: Entity) -> Bool {
  if not @alive.swap_remove(entity) { return false }
  for kind in 0..3 { _ = @remove(entity, kind) }
  @note(:lives, entity)
  true
}

pub fn Model.set(edit self, entity: Entity, kind: Kind, value: Int) {
  is_new = not @components.has((entity, kind))
  @components[(entity, kind)] = value
  @note(:writes(kind), entity)
  if is_new { @note(:membership(kind), entity) }
}

pub fn Model.remove(edit self, entity: Entity, kind: Kind) -> Int? {
  value = try @components.swap_remove((entity, kind))
  @note(:writes(kind), entity)
  @note(:membership(kind), entity)
  value
}

fn Model.note(edit self, activity: Activity, entity: Entity) {
  is_tick = @unread.add(activity)
  for index in 0..@routines.size {
    is_match = @matches(@routines[index].rules, entity)
    edit routine = @routines[index]
    if is_tick { routine.ticks_slept.increment(activity) }
    if activity is :writes(kind) { routine.written.add((entity, kind)) }
    if not is_match { routine.interrupted.add(entity) }
  }
}

fn Model.matches(self, rules: [Rule], entity: Entity) -> Bool {
  @alive.has(entity) and rules.all(rule => match rule {
    :present(kind) | :changed(kind) => @components.has((entity, kind))
    :absent(kind) => not @components.has((entity, kind))
    :any_changed(_) => true
  })
}

pub fn Model.read(edit self, index: Size) -> Report {
  rules = copy @routines[index].rules
  matching = sorted(@alive.keys().filter(entity => @matches(rules, entity)))
  routine =
    replace(edit @routines[index], Routine { rules, has_run: true, known: Set.of(matching) })
  followed = followed_by(rules)
  @unread.retain(activity => not followed.has(activity))

  known = sorted(routine.known.keys())
  has_overslept = followed.any(activity => (routine.ticks_slept.get(activity) else 0) > 60_000)
  if routine.wants_rescan or routine.has_run and has_overslept {
    return :rescan(Rescan { removed: known.filter(entity => not matching.has(entity)), matching })
  }

  stayed = known.filter(entity => not routine.interrupted.has(entity))
  :changes(Changes {
    removed: known.filter(entity => not stayed.has(entity)),
    added: matching.filter(entity => not stayed.has(entity)),
    changed: stayed.filter(entity => routine.saw_change(entity)),
  })
}

fn Routine.saw_change(self, entity: Entity) -> Bool {
  verdicts = @rules.filter_map(rule => match rule {
    :changed(kind) => some(@written.has((entity, kind)))
    :any_changed(kinds) => some(kinds.any(kind => @written.has((entity, kind))))
    :present(_) | :absent(_) => none
  })

  verdicts.has(true) and not verdicts.has(false)
}

fn followed_by(rules: [Rule]) -> List<Activity> {
  var followed = List<Activity>()
  for rule in rules {
    match rule {
      :present(kind) | :absent(kind) => followed.push(:membership(kind))
      :changed(kind) => followed.extend([:membership(kind), :writes(kind)])
      :any_changed(kinds) => for kind in kinds { followed.push(:writes(kind)) }
    }
  }

  if not rules.any(rule => rule is :present(_) | :changed(_)) { followed.push(:lives) }
  followed
}

pub fn sorted(entities: [Entity]) -> List<Entity> {
  entities.sorted_by(entity => (entity.slot, entity.generation))
}
