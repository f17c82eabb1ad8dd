// The tests in scenes/ run the real server on a simulated network, disk and clock, with a file for
// each subject. They share the requests in client.tests, the folders in samples.tests and the class
// in classroom.tests.
import server/scenarios

pub fn with_server(scene: fn()) {
  scenarios.run(main, settings: ["TEACHER_NAME=rania", "TEACHER_PASSWORD=rania password"], scene)
}
