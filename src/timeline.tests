// The moments are 10ms apart, from 0s.
fn noted(causes: List<Cause?>) -> Timeline {
  var timeline = Timeline()
  for index, cause in causes { timeline.note(10 * index, cause) }
  timeline
}

test "the wait for the first arrival isn't an outage" {
  expect noted([:converging, :cut_off]) == Timeline { has_arrived: false, outages: [] }
  expect noted([:converging, none]) == Timeline { has_arrived: true, outages: [] }
}

test "an outage lasts until the traffic arrives or the cause changes" {
  expect noted([none, :cut_off, :cut_off, :muted, none, none, :muted]).outages == [
    Outage { cause: :cut_off, from: 10, to: 30 },
    Outage { cause: :muted, from: 30, to: 40 },
    Outage { cause: :muted, from: 60 },
  ]
}

test "an outage that hasn't ended counts for its length so far, even if that's 0s" {
  timeline = noted([none, :muted, none, :muted, :policy])
  expect timeline.time_out(:muted, 45) == 20 and timeline.time_out(:policy, 45) == 5
  expect timeline.time_out(:policy, 40) == 0
  expect timeline.time_out(:cut_off, 40) is none
}
