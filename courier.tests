// Saves a station and restores it. This is here, and not in tests/, to see its private fields.

import ./tests/helpers { allowances, greet, transfer_under_way }

test "a restart keeps everything but the meetings, so an open transfer is still settled" {
  var (author, peer, parcel) = transfer_under_way()
  var restarted = Courier.restore(author.save())
  expect restarted == Courier { ..author, meetings: Map() }
  expect restarted.start_transfer(2, parcel.report.id) fails :transfer_open

  greet(edit restarted, edit peer)
  expect allowances([restarted]) == [7]
}

test "damaged state is refused, and so is a message in its place" {
  (author, _, parcel) = transfer_under_way()
  expect Courier.restore(encode(:parcel(parcel))) fails :damaged

  saved = author.save()
  for at in 0..saved.size {
    var altered = copy saved
    altered[at] ^= 1
    expect Courier.restore(altered) fails :damaged
    expect Courier.restore(saved[..at]) fails :damaged
  }
}
