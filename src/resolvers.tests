// Plays a signer, a parent and every possible resolver against a plan, over many rollovers. It
// knows nothing of steps or waits, and only sees the keys that the plan hands out.

import codec
import ./plan { Event, KeySet, Timing, TimingEdit }
import ./samples { at, key }

type Seconds = Int where 0 <= it <= 6
type Delay = Int where 0 <= it <= 30  // It may be longer than all of an abort's waits.
type KeyNumber = u8 where 1 <= it <= 3

type Field = key_ttl | max_record_ttl | delegation_ttl | margin | parent_delay

type Move =
  | pass(Seconds)
  | start(KeyNumber)
  | abort
  | postpone(Seconds)
  | edit_timing(Field, Delay)
  | job_runs
  | signer_fetches
  | signer_confirms
  | parent_queues
  | parent_acts_on_oldest
  | parent_acts
  | operator_waits
  | operator_confirms
  | everyone_hurries
  | all_but_parent_hurry

// An answer that was served with this TTL, and when the slowest name server stops giving it.
data Cached<T> { answer: T, ttl: Int, given_until: Moment }

// A delegation that the parent has yet to serve. It has no deadline while the signer still asks for
// it.
data Queued { key: Dnskey, deadline: Moment? = none }

data World {
  plan: Plan,
  now: Moment,
  served: KeySet,
  served_version: Int,
  delegation: Dnskey,
  parent_queue: List<Queued> = [],  // Oldest first. The operator can't see it.
  unentered_delay: Int = 0,  // The parent takes this long, even if the zone's timing says less.
  old_key_lists: List<Cached<List<Dnskey>>> = [],
  old_uses: List<Cached<Dnskey>> = [],  // Signatures and delegations.
}

fn World.new(timing: Timing) -> World {
  first = samples.registered(timing)
  World { plan: first, now: at(0), served: first.key_set(), served_version: 1, delegation: key(1) }
}

// README.md tells a signer to sign its CDS record with `sign_keys_with`, which is all of these.
fn cds_signing_keys(served: KeySet) -> List<Dnskey> { served.publish }

// The slowest name server gives the old answer for the whole margin.
fn World.reached_at(self) -> Moment { @now + @plan.zone.timing.margin * 1s }

fn World.cache_served(edit self, timing: Timing) {
  cache(edit @old_key_lists, @served.publish, timing.key_ttl, @reached_at())
  cache(edit @old_uses, @served.sign_with, timing.max_record_ttl, @reached_at())
}

// The real value changes at the moment that it's entered. What's cached keeps the TTL that it had.
fn World.edit_timing(edit self, field: Field, value: Delay) {
  was = @plan.zone.timing
  @send(:edit_timing(match field {
    :key_ttl => TimingEdit { key_ttl: value }
    :max_record_ttl => TimingEdit { max_record_ttl: value }
    :delegation_ttl => TimingEdit { delegation_ttl: value }
    :margin => TimingEdit { margin: value }
    :parent_delay => TimingEdit { parent_delay: value }
  }))

  reached_at = @reached_at()
  @cache_served(was)
  cache(edit @old_uses, @delegation, was.delegation_ttl, reached_at)

  // A name server that has this change has the earlier ones too.
  for edit cached in @old_key_lists { cached.given_until = min(cached.given_until, reached_at) }
  for edit cached in @old_uses { cached.given_until = min(cached.given_until, reached_at) }
}

fn World.send(edit self, event: Event) {
  var changed = copy @plan
  changed.apply(event, @now) catch _ { return }  // A refusal is rolled back.
  @plan = changed
}

// The parent acts on its requests in order.
fn World.delegate_while(edit self, is_ready: fn(Queued) -> Bool) {
  while @parent_queue.first() is some(oldest) and is_ready(oldest) { @delegate_oldest() }
}

fn World.delegate_oldest(edit self) {
  if @parent_queue.is_empty() { return }
  Queued { key: asked, deadline } = @parent_queue.remove(0)
  overdue = @now - min(@now, deadline else @now)
  cache(edit @old_uses, @delegation, @plan.zone.timing.delegation_ttl, @reached_at() - overdue)
  @delegation = asked
}

fn World.play(edit self, move: Move) {
  timing = @plan.zone.timing
  match move {
    :pass(seconds) => @now += seconds * 1s
    :start(number) => @send(:start(key(number)))
    :abort => @send(:abort)
    :postpone(seconds) => @send(:postpone(@now + seconds * 1s))
    :edit_timing(field, value) => @edit_timing(field, value)
    :job_runs => @send(:run_if_due)
    :signer_fetches => {
      @cache_served(timing)
      @served = @plan.key_set()
      @served_version = @plan.zone.version
      for edit queued in @parent_queue {
        if queued.deadline is none and queued.key != @served.delegate_to {
          queued.deadline = @now + max(timing.parent_delay, @unentered_delay) * 1s
        }
      }
    }
    :signer_confirms => @send(:signer_serves(@served_version))
    :parent_queues => {
      // It only trusts a request that's signed by the key that it names (RFC 7344, section 4.1).
      if not cds_signing_keys(@served).has(@delegation) { return }
      @parent_queue.push_unique(Queued { key: @served.delegate_to })
    }
    :parent_acts_on_oldest => @delegate_oldest()
    :parent_acts => {
      @play(:parent_queues)
      @delegate_while(_ => true)
    }
    :operator_waits => @now = max(@now, @plan.rollover?.parent_settled_at else @now)
    :operator_confirms => @send(:parent_names(@delegation))
    :everyone_hurries => @hurry([:parent_acts, :operator_waits])
    :all_but_parent_hurry => @hurry([:parent_queues])
  }

  now = @now
  @delegate_while(queued => queued.deadline is some(deadline) and deadline <= now)
  expect rules.is_valid(@plan) and @validates()
}

fn World.hurry(edit self, for_parent: [Move]) {
  @now = max(@now, @plan.zone.due_at else @now)
  for next in [Move.job_runs, Move.signer_fetches, Move.signer_confirms] { @play(next) }
  for next in for_parent { @play(next) }
  @play(:operator_confirms)
}

// Only an answer's latest expiry for each TTL matters, so a long run keeps just a few entries.
fn cache<T: Copy + Equal + Owned>(
  edit answers: List<Cached<T>>,
  take answer: T,
  ttl: Int,
  given_until: Moment,
) {
  if answers.find_where(cached => cached.answer == answer and cached.ttl == ttl) is some(index) {
    answers[index].given_until = max(answers[index].given_until, given_until)
  } else {
    answers.push(Cached { answer, ttl, given_until })
  }
}

fn still_cached<T: Copy + Owned>(answers: [Cached<T>], now: Moment) -> List<T> {
  answers
    .filter(cached => now < cached.given_until + cached.ttl * 1s)
    .map(cached => copy cached.answer)
}

fn World.validates(self) -> Bool {
  key_lists = still_cached(@old_key_lists, @now) + [@served.publish]
  needed = still_cached(@old_uses, @now) + [@served.sign_with, @delegation]
  key_lists.all(keys => needed.all(one => keys.has(one)))
    and @parent_queue.all(queued => @served.publish.has(queued.key))
}

test "every resolver validates, whatever happens in whatever order" (
  ttls: [Seconds; 4],
  parent_delay: Delay,
  rounds: List<(KeyNumber, List<Move>)>,
) {
  var world = World(Timing {
    key_ttl: ttls[0],
    max_record_ttl: ttls[1],
    delegation_ttl: ttls[2],
    margin: ttls[3],
    parent_delay,
  })

  for (number, moves) in rounds {
    world.play(:start(number))
    for move in moves { world.play(move) }

    // From wherever that left it, the plan ends once everyone does their part.
    for _ in 0..4 { world.play(:everyone_hurries) }
    expect world.plan.current() is none and world.served.publish == [world.delegation]
  }
}

// A step is often run at its earliest time here, with an edit or two before it.
test "every resolver validates, whenever the timing is edited" (
  ttls: [Delay; 3],
  margin: Seconds,
  edits: [(Field, Delay, Seconds)?; 12],
  abort_after: Seconds,
) {
  var world =
    World(Timing { key_ttl: ttls[0], max_record_ttl: ttls[1], delegation_ttl: ttls[2], margin })

  for index, wanted in edits {
    if wanted is some((field, value, pause)) {
      world.play(:edit_timing(field, value))
      world.play(:pass(pause))
    }

    if index == 1 { world.play(:start(2)) }
    if index == 2 * abort_after + 2 { world.play(:abort) }
    if index % 2 == 1 { world.play(:everyone_hurries) }
  }

  for _ in 0..4 { world.play(:everyone_hurries) }
  expect world.plan.current() is none and world.served.publish == [world.delegation]
}

test "each request to the parent is signed by the key that the parent still names" {
  var world = World(samples.usual_timing)
  world.play(:start(2))
  for _ in 0..3 { world.play(:everyone_hurries) }
  expect world.served.delegate_to == key(2) and cds_signing_keys(world.served).has(key(1))

  world.play(:abort)
  for _ in 0..2 { world.play(:everyone_hurries) }
  expect world.served.delegate_to == key(1) and cds_signing_keys(world.served).has(key(2))
}

// Few of the runs above are aborted at just this point, so these all are.
test "an abort withdraws no key that a slow parent names or will name" (
  ttl: Seconds,
  parent_delay: Delay,
  before: List<Move>,
  after: List<Move>,
) {
  var world = World(Timing {
    key_ttl: ttl,
    max_record_ttl: ttl,
    delegation_ttl: ttl,
    margin: 0,
    parent_delay,
  })

  world.play(:start(2))
  for _ in 0..3 { world.play(:all_but_parent_hurry) }
  for move in before + [Move.abort] + after { world.play(move) }
  for _ in 0..4 { world.play(:all_but_parent_hurry) }

  for _ in 0..4 { world.play(:everyone_hurries) }
  expect world.plan.current() is none and world.served.publish == [world.delegation]
}

type Rounds = Int where 0 <= it <= 2  // Fewer than it takes an abort to withdraw the new key.

test "a parent's true delay may be entered at any time before an abort withdraws the new key" (
  ttl: Seconds,
  registered_delay: Seconds,
  true_delay: Delay,
  rounds: Rounds,
  pause: Seconds,
  after: List<Move>,
) {
  var world = World(Timing {
    key_ttl: ttl,
    max_record_ttl: ttl,
    delegation_ttl: ttl,
    margin: 0,
    parent_delay: registered_delay,
  })

  world.unentered_delay = true_delay
  world.play(:start(2))
  for _ in 0..3 { world.play(:all_but_parent_hurry) }
  world.play(:abort)
  for _ in 0..rounds { world.play(:all_but_parent_hurry) }
  for move in [Move.pass(pause), Move.operator_confirms] { world.play(move) }

  world.play(:edit_timing(:parent_delay, true_delay))
  for move in after { world.play(move) }
  for _ in 0..4 { world.play(:all_but_parent_hurry) }

  for _ in 0..4 { world.play(:everyone_hurries) }
  expect world.plan.current() is none and world.served.publish == [world.delegation]
}

type Turn =
  | plays(Move)
  | signer_offers
  | signer_key_ends
  | operator_schedules(period: Seconds, first_in: Seconds?)
  | operator_unschedules
  | operator_takes_offer
  | job_starts

test "every resolver validates through scheduled rounds, and no offer is taken twice or late" (
  ttl: Seconds,
  parent_delay: Delay,
  turns: List<Turn>,
) {
  var world = World(Timing {
    key_ttl: ttl,
    max_record_ttl: ttl,
    delegation_ttl: ttl,
    margin: 0,
    parent_delay,
  })

  // What the signer and the operator would expect, without looking at the plan's offer or schedule.
  var offered: Dnskey? = none, offers = 0, is_running = false
  for turn in [Turn.operator_schedules(0, some(0)), Turn.signer_offers] + turns {
    before = copy world.plan
    match turn {
      :plays(move) => world.play(move)
      :signer_offers => if offered is none {
        offers += 1
        fresh =
          Dnskey.read("257 3 15 {codec.base64("{offers}".pad_start(32))}") else panic("it's valid")
        world.plan.apply(:offer(fresh, false), world.now)
        offered = fresh
      }
      :signer_key_ends => {
        world.plan.offer = none
        offered = none
      }
      :operator_schedules(period, first_in) => {
        world.send(:set_schedule(period + 1, first_in.map(seconds => world.now + seconds * 1s)))
        is_running = true
      }
      :operator_unschedules => {
        world.send(:remove_schedule)
        is_running = false
      }
      :operator_takes_offer => world.send(:start(none))
      :job_starts => world.send(:start_if_due)
    }

    has_started = before.current() is none and world.plan.current() is not none
    if turn is :job_starts {
      is_due = before.schedule is some(schedule) and schedule.next_at <= world.now
      expect has_started
        == (is_running and is_due and offered is not none and before.current() is none)
    }

    if has_started and turn is not :plays(_) {
      expect world.plan.rollover?.new_key == offered
      offered = none
    }

    if world.plan.is_aborted() and not before.is_aborted() { is_running = false }
    expect world.plan.offer?.next_key == offered
  }

  for _ in 0..4 { world.play(:everyone_hurries) }
  expect world.plan.current() is none and world.served.publish == [world.delegation]
}
