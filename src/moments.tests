// The moments of a run that tests aim at. Requests are numbered from 1, on a network of fresh
// devices that's wired as drawn. commission.tests checks these numbers against a real run.

// One opens every port, and one is the roll call.
const survey_requests = 2

// It takes two requests to start, four for the first device, and five for each other one.
fn first_pass_requests(device_count: Int) -> Int { 2 + 4 + 5 * (device_count - 1) }

// The request that gives the `nth` device its address. The second pass takes two requests to start,
// two for the first device, and three for each other one.
pub fn assignment(nth: Int, device_count: Int) -> Int {
  survey_requests + first_pass_requests(device_count) + 2 + 2 + 3 * (nth - 1)
}

// The request that opens the ports again, after the last assignment.
pub fn last_request(device_count: Int) -> Int { assignment(device_count, device_count) + 1 }

// When this request is halfway to its answer, if each one takes `delay`.
pub fn during(request: Int, delay: Duration) -> Duration { delay * request - delay / 2 }

// When the survey is over, and the first pass is still at its second device.
pub fn early_in_first_pass(delay: Duration) -> Duration {
  delay * (survey_requests + first_pass_requests(1) + 2)
}

// Runs the test once for each moment, a `step` apart, that comes before `end`.
pub fn each_before(end: Duration, step: Duration, start: Duration = 0s) -> Duration {
  start + step * each(0..(end - start).ms().ceil_div(step.ms()))
}
