// The tests in src/scenes run the real server through this function, on a simulated network, disk
// and clock. Each starts on Monday 2027-03-01, just after 09:00 UTC. The helpers that they share
// are in that folder's days, requests, replies and offices.
import server/scenarios

pub fn with_server(scene: fn()) {
  scenarios.run(main, settings: ["ADMIN_NAME=boss", "ADMIN_PASSWORD=boss password"], scene)
}
