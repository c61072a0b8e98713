// The lines of requests.csv, without its header.
pub fn csv_rows(requests: Requests) -> List<Text> {
  requests.csv().lines()[1..].map(line => "{line}")
}

test "with nothing to request, there's only the header" {
  var requests = Requests()
  requests.add(0, 5, 0, :missing)
  expect requests.csv() == "channel,first,last,reason\n"
}

test "neighbors share a row if they have the same channel and reason" {
  var requests = Requests()
  requests.add(0, 5, 1, :disputed)
  requests.add(0, 6, 1, :disputed)
  requests.add(0, 7, 3, :missing)
  requests.add(0, 11, 1, :missing)
  requests.add(1, 12, 1, :missing)
  expect csv_rows(requests)
    == ["0,5,6,disputed", "0,7,9,missing", "0,11,11,missing", "1,12,12,missing"]

  expect requests.frame_count(0) == 6 and requests.frame_count(2) == 0
}

test "a range is split at the counter's wrap" {
  var requests = Requests()
  requests.add(0, 0xff_fffe, 2, :missing)
  requests.add(1, 0xff_fffe, 3, :missing)
  expect csv_rows(requests)
    == ["0,16777214,16777215,missing", "1,16777214,16777215,missing", "1,0,0,missing"]
}
