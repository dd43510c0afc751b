import tasks

locked port Negators = Trays<Int, Int>

fn lead(count: Int) -> List<Int> {
  var leader = Leader<Int>.new(4), received = List<Int>()
  for job in 0..count {
    if leader.is_full() { received.push(receive(Negators, edit leader)) }
    send(Negators, edit leader, job)
  }

  dismiss(Negators)
  while leader.is_waiting() { received.push(receive(Negators, edit leader)) }
  received
}

test "results come back in order, however long each job takes" (delays: List<u8>) {
  with Negators = trays<Int, Int>() {
    tasks.each_index(4, core => {
      if core == 0 {
        expect lead(delays.size) == List.filled_by(delays.size, job => -job)
      } else {
        serve(Negators, job => {
          _ = tasks.sleep(1ms * Int(delays[job]))
          -job
        })
      }
    })
  }
}
