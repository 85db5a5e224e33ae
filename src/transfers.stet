// The transfers that haven't ended, and how far each has got.
import ./bus { Bus, Device, Handle }
import ./journal { Ending, Event, Happening, Journal, endings, has_vanished }
import ./paths { PortPath }
import ./refusal { Refusal }

const max_per_device = 8

// Transfers are numbered from 1, across the rig.
pub type TransferId = Size
pub type ByteCount = Int where 1 <= it <= 1_000_000_000
type Kbps = Int where 1 <= it <= 1_000_000_000

data Transfer { id: TransferId, bytes: ByteCount }

pub data Start { handle: Handle, bytes: ByteCount }

// One device's transfers, oldest first. Only the oldest runs.
data Queue {
  handle: Handle,
  kbps: Kbps,
  transfers: List<Transfer>,
  time_left: Duration,  // how much longer the oldest has to run
  is_paused: Bool = false,
}

pub type State = moving | paused | waiting

// What a caller is shown of a transfer.
pub data Progress {
  id: TransferId,
  path: PortPath,
  handle: Handle,
  state: State,
  moved: Int,
  bytes: ByteCount,
}

// A port has a queue only while its device has transfers. The queues are in a Map and not a Table,
// since moving the clock edits them all anyway.
pub type Transfers {
  pub readonly last_id: TransferId = 0,
  queues: Map<PortPath, Queue> = Map(),
  // every transfer of this run in order of ID, which only claims can read
  pub readonly started: ProofOnly<List<Start>> = proof_only([]),
  // the time on the rig's clock that they've run until, which only claims can read
  pub readonly as_of: ProofOnly<MonotonicTime> = proof_only(MonotonicTime.distant_past()),
}
  claim @started.size == @last_id
  claim every _, queue in @queues { queue.is_sound() }
  // Each queue is in order of ID.
  claim every _, queue in @queues {
    every later, transfer in queue.transfers {
      1 <= transfer.id <= @last_id
        and every earlier in 0..later { queue.transfers[earlier].id < transfer.id }
    }
  }
  // A transfer keeps the device and the size that it was started with.
  claim every _, queue in @queues {
    every transfer in queue.transfers {
      @started.get(transfer.id - 1) == Start { handle: queue.handle, bytes: transfer.bytes }
    }
  }
  claim every method except [start] { @started == old @started }
  // **Speed.** A transfer's running time starts at nothing when it becomes its device's oldest. It
  // then keeps up with the clock, except that it stands still during a pause.
  claim every method {
    @as_of >= old @as_of and every port, queue in @queues {
      if (old @queues).get(port) is some(was) and was.transfers[0].id == queue.transfers[0].id {
        queue.running_time()
          == was.running_time() + if was.is_paused { 0s } else { @as_of - old @as_of }
      } else {
        queue.running_time() == 0s
      }
    }
  }

spec fn Queue.is_sound(self) -> Bool {
  1 <= @transfers.size <= 8 and 0s <= @time_left <= time_to_move(@transfers[0].bytes, @kbps)
}

// The device that a port's transfers are for, as they see it.
pub data Carrier { handle: Handle, kbps: Int, is_paused: Bool }

// Returns none if the port has no transfers.
pub spec fn Transfers.carrier(self, port: PortPath) -> Carrier? {
  opaque
  queue = @queues.get(port) else return none
  Carrier { handle: queue.handle, kbps: queue.kbps, is_paused: queue.is_paused }
}

// Each port that still has transfers has the carrier that it had in `earlier`.
pub spec fn Transfers.keeps_carriers(self, earlier: Transfers) -> Bool {
  every port: PortPath {
    @carrier(port) is none or @carrier(port) == earlier.carrier(port)
  }
}

// No event has said that a device with transfers has vanished.
pub spec fn are_present(transfers: Transfers, journal: Journal) -> Bool {
  every port: PortPath {
    if transfers.carrier(port) is some(carrier) {
      not has_vanished(journal.history, carrier.handle)
    }
  }
}

// How many times a transfer is in the queues.
pub spec fn Transfers.count_of(self, id: TransferId) -> Int {
  opaque
  @queues.values().sum(queue => queue.transfers.count(transfer => transfer.id == id))
}

// Each transfer that was started is either in a queue or has ended, and just once.
pub spec fn are_tallied(transfers: Transfers, journal: Journal) -> Bool {
  transfers.tally_with(endings(journal.history))
}

pub spec fn Transfers.tally_with(self, ended: [Event]) -> Bool {
  opaque
  every id: TransferId {
    @count_of(id) + ended.count(event => event.ending?.id == id)
      == if 1 <= id <= @started.size { 1 } else { 0 }
  } and every event in ended { is_true_ending(event, @started) }
}

// The event names its transfer's own device, and no more bytes than it had. A completion names all.
pub spec fn is_true_ending(event: Event, started: [Start]) -> Bool {
  event.happening.flag is :transfer
    and event.ending is some(ending)
    and started.get(ending.id - 1) is some(start)
    and event.handle == start.handle
    and 0 <= ending.moved <= start.bytes
    and (event.happening is not :completed or ending.moved == start.bytes)
}

pub spec fn Transfers.has_same_transfers(self, earlier: Transfers) -> Bool {
  @started == earlier.started and every id: TransferId { @count_of(id) == earlier.count_of(id) }
}

pub fn Transfers.new() -> Transfers {
  claim result.tally_with([])
  claim every port: PortPath { result.carrier(port) is none }

  Transfers {}
}

// ## Starting

pub fn Transfers.start(edit self, device: Device, bytes: ByteCount) -> TransferId {
  proved require if @carrier(device.path) is some(carrier) { carrier.handle == device.handle }
  claim succeeds
    == (device.model.hub is none
      and device.is_configured
      and device.model.needs.bandwidth > 0
      and (old self).count_at(device.path) < 8)
  claim if fails { identical(self, old self) }
  claim if succeeds {
    result == @last_id
      and @started == old @started + [Start { handle: device.handle, bytes }]
      and every id: TransferId {
        @count_of(id) == (old self).count_of(id) + if id == result { 1 } else { 0 }
      }
  }

  claim every port: PortPath {
    was = (old self).carrier(port)
    is_first = succeeds and port == device.path and was is none
    @carrier(port)
      == if is_first {
        Carrier { handle: device.handle, kbps: device.model.needs.bandwidth, is_paused: false }
      } else {
        was
      }
  }

  if device.model.hub is not none { fail Refusal.no_peripheral }
  if not device.is_configured { fail Refusal.unconfigured }
  kbps = Kbps.of(device.model.needs.bandwidth) else fail Refusal.no_bandwidth
  if @count_at(device.path) >= max_per_device { fail Refusal.queue_full }

  @last_id += 1
  @started = proof_only(@started + [Start { handle: device.handle, bytes }])
  transfer = Transfer { id: @last_id, bytes }
  if edit @queues.get(device.path) is some(queue) {
    queue.transfers.push(transfer)
  } else {
    time_left = time_to_move(bytes, kbps)
    @queues[device.path] = Queue { handle: device.handle, kbps, transfers: [transfer], time_left }
  }

  @last_id
}

fn Transfers.count_at(self, path: PortPath) -> Size { @queues.get(path)?.transfers.size else 0 }

// ## Moving

// A kilobit a second is a bit a millisecond.
fn time_to_move(bytes: ByteCount, kbps: Kbps) -> Duration {
  claim result == Duration.from_ms(result.ms())
  claim (result.ms() - 1) * kbps < 8 * bytes <= result.ms() * kbps

  Duration.from_ms((bytes * 8).ceil_div(kbps))
}

fn Queue.running_time(self) -> Duration { time_to_move(@transfers[0].bytes, @kbps) - @time_left }

// Returns how many bytes the transfer at this place in the queue has moved.
fn Queue.moved(self, at: Size) -> Int {
  proved require @is_sound() and at < @transfers.size

  // **Speed.** That's never more than it has, or than its running time allows.
  claim 0 <= result <= @transfers[at].bytes
  claim 8 * result <= if at == 0 { @running_time().ms() * @kbps } else { 0 }
  claim (result == @transfers[at].bytes) == (at == 0 and @time_left == 0s)

  if at > 0 { return 0 }

  bytes = @transfers[0].bytes
  if @time_left == 0s { return bytes }
  @running_time().ms() * @kbps / 8
}

// The transfer has run for long enough to move that many bytes.
spec fn Transfers.has_had_time(self, port: PortPath, id: TransferId, moved: Int) -> Bool {
  @queues.get(port) is some(queue)
    and 8 * moved
      <= if queue.transfers[0].id == id { queue.running_time().ms() * queue.kbps } else { 0 }
}

// Returns when the next transfer will have moved all its bytes, if they run on from `now`, or else
// the distant future.
pub fn Transfers.next_completion(self, now: MonotonicTime) -> MonotonicTime {
  claim every _, queue in @queues { queue.is_paused or result <= now + queue.time_left }

  var next = MonotonicTime.distant_future()
  for _, queue in @queues {
    if not queue.is_paused { next = min(next, now + queue.time_left) }
  }

  next
}

// This mustn't take them past the next completion.
pub fn Transfers.run_for(edit self, elapsed: Duration) {
  proved require 0s <= elapsed <= @next_completion(@as_of) - @as_of
  claim @as_of == old @as_of + elapsed and @keeps_carriers(old self)
  claim @has_same_transfers(old self)

  for _, edit queue in @queues {
    if not queue.is_paused { queue.time_left -= elapsed }
  }

  @as_of = proof_only(@as_of + elapsed)
}

// Call this when the device at `top` has been suspended or resumed, or has slept or woken.
pub fn Transfers.update_pauses(edit self, top: PortPath, bus: Bus) {
  claim @has_updated_pauses(old self, top, bus)
  claim @has_same_transfers(old self)

  for at, device in bus.devices {
    invariant every port: PortPath {
      is_done = top.is_prefix_of(port) and any done in 0..at { bus.devices[done].path == port }
      @carrier(port)
        == if is_done {
          updated((old self).carrier(port), bus, port)
        } else {
          (old self).carrier(port)
        }
    }

    if paths.is_within(device.path, top) and edit @queues.get(device.path) is some(queue) {
      queue.is_paused = not bus.can_answer(device)
    }
  }
}

pub spec fn Transfers.has_updated_pauses(
  self,
  earlier: Transfers,
  top: PortPath,
  bus: Bus,
) -> Bool {
  every port: PortPath {
    @carrier(port)
      == if top.is_prefix_of(port) {
        updated(earlier.carrier(port), bus, port)
      } else {
        earlier.carrier(port)
      }
  }
}

spec fn updated(carrier: Carrier?, bus: Bus, port: PortPath) -> Carrier? {
  if carrier is some(was) and bus.at(port) is not none {
    Carrier { ..was, is_paused: not bus.can_answer_spec(port) }
  } else {
    carrier
  }
}

// ## Ending

// Of the transfers that have moved all their bytes, this completes the one with the lowest ID.
// Returns false if there's none.
pub fn Transfers.complete_next(edit self, edit journal: Journal) -> Bool {
  proved require are_present(self, journal)
  claim journal.adds_endings_to(old journal) and @keeps_carriers(old self)
  claim if are_tallied(old self, old journal) { are_tallied(self, journal) }

  path = @first_finished() else return false
  @end(path, 0, :completed, edit journal)
  true
}

fn Transfers.first_finished(self) -> PortPath? {
  claim if result is some(path) { @queues.get(path)?.time_left == 0s }

  var first: PortPath? = none, lowest_id = @last_id
  for path, queue in @queues {
    if queue.time_left == 0s and queue.transfers[0].id <= lowest_id {
      first = path
      lowest_id = queue.transfers[0].id
    }
  }

  first
}

pub fn Transfers.cancel(edit self, id: TransferId, edit journal: Journal) {
  proved require are_present(self, journal)
  claim journal.adds_endings_to(old journal) and @keeps_carriers(old self)
  claim if are_tallied(old self, old journal) { are_tallied(self, journal) }

  claim succeeds == ((old self).count_of(id) > 0)
  claim if succeeds {
    journal.history.last() is some(event)
      and event.happening is :cancelled
      and event.ending?.id == id
  }

  (path, at) = @find(id) else fail Refusal.gone
  @end(path, at, :cancelled, edit journal)
}

// Returns a transfer's port, and its place in the queue there.
fn Transfers.find(self, id: TransferId) -> (PortPath, Size)? {
  claim (result is none) == (@count_of(id) == 0)
  claim if result is some((path, at)) { @queues.get(path)?.transfers.get(at)?.id == id }

  for path, queue in @queues {
    if queue.transfers.find_where(transfer => transfer.id == id) is some(at) { return (path, at) }
  }

  none
}

// Ends all the transfers of the device at `path`, oldest first.
pub fn Transfers.end_all(edit self, path: PortPath, how: Happening, edit journal: Journal) {
  proved require are_present(self, journal)
  proved require how is :cancelled | :aborted
  claim journal.adds_endings_to(old journal)
  claim every port: PortPath { port == path or journal.is_same_at(old journal, port) }
  claim @keeps_carriers(old self) and @carrier(path) is none
  claim if are_tallied(old self, old journal) { are_tallied(self, journal) }

  while @queues.has(path) {
    invariant every port: PortPath { port == path or @queues.get(port) == (old @queues).get(port) }

    @end(path, 0, how, edit journal)
  }
}

// This is the only way out of a queue, so no transfer goes without its event.
fn Transfers.end(edit self, path: PortPath, at: Size, how: Happening, edit journal: Journal) {
  proved require are_present(self, journal)
  proved require how.flag is :transfer
  proved require if how is :completed { at == 0 and @queues.get(path)?.time_left == 0s }
  claim journal.adds_endings_to(old journal)
  claim every port: PortPath { port == path or journal.is_same_at(old journal, port) }
  claim @keeps_carriers(old self)
  claim if are_tallied(old self, old journal) { are_tallied(self, journal) }
  claim journal.history.last()?.ending is some(ended)
    and (old self).has_had_time(path, ended.id, ended.moved)

  edit queue = @queues[path]
  ending = Ending { id: queue.transfers[at].id, moved: queue.moved(at) }
  journal.record(path, how, queue.handle, ending)

  _ = queue.transfers.remove(at)
  if queue.transfers.is_empty() {
    @queues.swap_remove(path)
  } else if at == 0 {
    queue.time_left = time_to_move(queue.transfers[0].bytes, queue.kbps)
  }

  prove every id: TransferId {
    @count_of(id) == (old self).count_of(id) - if id == ending.id { 1 } else { 0 }
  }

  proof one_more_ending(
    old self,
    self,
    endings(old journal.history),
    journal.history[journal.history.size - 1],
  )
}

proof fn one_more_ending(was: Transfers, now: Transfers, ended: [Event], event: Event) {
  require now.started == was.started and is_true_ending(event, now.started)
  require every id: TransferId {
    now.count_of(id) == was.count_of(id) - if event.ending?.id == id { 1 } else { 0 }
  }

  claim if was.tally_with(ended) { now.tally_with(ended + [event]) }
}

// ## Looking

// Returns the transfers that haven't ended, lowest ID first.
pub fn Transfers.list(self) -> List<Progress> {
  claim every id: TransferId { result.count(progress => progress.id == id) == @count_of(id) }
  claim every progress in result { @is_true_progress(progress) }

  var all = List<Progress>()
  for path, queue in @queues {
    invariant every progress in all { @is_true_progress(progress) }

    for at in 0..queue.transfers.size { all.push(queue.progress(path, at)) }
  }

  all.sorted_by(progress => progress.id)
}

spec fn Transfers.is_true_progress(self, progress: Progress) -> Bool {
  0 <= progress.moved <= progress.bytes
    and @has_had_time(progress.path, progress.id, progress.moved)
    and @started.get(progress.id - 1) == Start { handle: progress.handle, bytes: progress.bytes }
}

fn Queue.progress(self, path: PortPath, at: Size) -> Progress {
  proved require @is_sound() and at < @transfers.size

  Transfer { id, bytes } = @transfers[at]
  state: State = if at > 0 { :waiting } else if @is_paused { :paused } else { :moving }
  Progress { id, path, handle: @handle, state, moved: @moved(at), bytes }
}

// A transfer can only be in its own device's queue.
pub proof fn not_queued_elsewhere(transfers: Transfers, id: TransferId, handle: Handle) {
  require transfers.started.get(id - 1)?.handle == handle
  require every port: PortPath { transfers.carrier(port)?.handle != handle }
  claim transfers.count_of(id) == 0
}
