import ./routes
import ./samples { sample }

test "a loop of links is shown once" {
  kiosk = sample(system: ["a -> data/b"], data: ["b -> /a"])
  expect of_route(kiosk, routes.follow(kiosk, :first, "/a")).lines().map(line => line.trim())
    == ["link /a (system) -> data/b", "link /data/b (persistent) -> /a", "ends at /a (system)"]
}
