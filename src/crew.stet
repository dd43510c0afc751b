// Spreads jobs over the cores, and gives back their results in order. One core leads: it sends the
// jobs and saves the results, while the others work.
import cores
import queue { Queue, Request, Response }

// This bounds the memory on a large machine.
pub const max_workers = 8

pub fn worker_count() -> Int { min(cores.count(), max_workers) }

internal data Numbered<T> { number: Int, item: T }

pub port type Trays<J: Owned, R: Owned> { jobs: Queue<Numbered<J>>, results: Queue<Numbered<R>> }

// The leader's limit is what keeps these from filling.
pub fn trays<J: Owned, R: Owned>() -> Trays<J, R> {
  Trays { jobs: Queue.new(2 * max_workers), results: Queue.new(2 * max_workers) }
}

internal fn Trays.of_jobs(edit self, take request: Request<Numbered<J>>) -> Response<Numbered<J>> {
  @jobs.handle(request)
}

internal fn Trays.of_results(
  edit self,
  take request: Request<Numbered<R>>,
) -> Response<Numbered<R>> {
  @results.handle(request)
}

// The leader's side. Each job that's in flight holds memory, so there's a limit on them.
pub type Leader<R> {
  limit: Int,
  sent: Int = 0,
  received: Int = 0,
  early: Map<Int, R> = Map(),  // Results that came before their turn.
}
  claim 0 <= @sent - @received <= @limit <= 2 * max_workers

pub fn Leader.new<R>(limit: Int) -> Leader<R> {
  require 1 <= limit <= 2 * max_workers

  Leader { limit }
}

pub fn Leader.is_full(self) -> Bool { @sent - @received >= @limit }
pub fn Leader.is_waiting(self) -> Bool { @received < @sent }

pub fn send<J: Owned, R: Owned>(to: port Trays<J, R>, edit leader: Leader<R>, take job: J) {
  require not leader.is_full()

  numbered = Numbered { number: leader.sent, item: job }
  if not queue.try_put(it => to.of_jobs(it), numbered) { panic("the tray is open, and has room") }
  leader.sent += 1
}

// Waits for the result of the oldest job.
pub fn receive<J: Owned, R: Owned>(from: port Trays<J, R>, edit leader: Leader<R>) -> R {
  require leader.is_waiting()

  while not leader.early.has(leader.received) {
    :ok(done) = take queue.pop<Numbered<R>>(it => from.of_results(it))
      else panic("a worker's failures come back as results, so nothing cancels the leader")
    leader.early[done.number] = take done.item
  }

  leader.received += 1
  leader.early.swap_remove(leader.received - 1) else panic("it has come")
}

// Lets the workers end, once they've done the jobs that were sent.
pub fn dismiss<J: Owned, R: Owned>(crew: port Trays<J, R>) {
  queue.close<Numbered<J>>(it => crew.of_jobs(it))
}

// A worker's side. It ends when the leader dismisses it, or fails.
pub fn serve<J: Owned, R: Owned>(crew: port Trays<J, R>, work: fn(take J) -> R) {
  while take queue.pop<Numbered<J>>(it => crew.of_jobs(it)) is :ok(job) {
    done = Numbered { number: job.number, item: work(take job.item) }
    if not queue.put(it => crew.of_results(it), done) { return }
  }
}
