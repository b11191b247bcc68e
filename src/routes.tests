import ./samples { place, sample }
import ./tree { path_of }

fn ending(kiosk: Kiosk, path: Str, start: Start = :first) -> (Text, End) {
  route = follow(kiosk, start, path)
  (path_of(route.place), route.end)
}

test "links are followed across areas, and each is recorded" {
  kiosk = sample(system: ["var/log -> /data/log"], data: ["log -> ../tmp"], scratch: ["a"])
  expect follow(kiosk, :first, "/var/log/a") == Route {
    hops: [
      Hop { link: place("/var/log"), target: "/data/log" },
      Hop { link: place("/data/log"), target: "../tmp" },
    ],
    made: [],
    place: place("/tmp/a"),
    end: :found(:file),
  }
}

test "absolute links and parent steps stay inside the kiosk" {
  kiosk = sample(system: ["etc/"], data: ["up -> ../../../..", "passwd -> /etc/passwd"])
  expect ending(kiosk, "/../..") == ("/", :found(:folder))
  expect ending(kiosk, "/data/up/etc/passwd") == ("/etc/passwd", :vacant)
  expect ending(kiosk, "/data/passwd") == ("/etc/passwd", :vacant)
}

test "a parent step starts from where a link led" {
  kiosk = sample(data: ["a/b/"], scratch: ["link -> /data/a/b"])
  expect ending(kiosk, "/tmp/link/../x") == ("/data/a/x", :vacant)
}

test "a parent step doesn't cancel a name that's missing or is a file" {
  kiosk = sample(data: ["file"])
  expect ending(kiosk, "/data/gone/../x") == ("/data/gone", :blocked(:missing_folder))
  expect ending(kiosk, "/data/file/../x") == ("/data/file", :blocked(:not_folder))
}

test "a final slash asks for a folder, even in a link" {
  kiosk = sample(data: ["file", "a/", "link -> file/"])
  expect ending(kiosk, "//data/.//a/") == ("/data/a", :found(:folder))
  expect ending(kiosk, "/data/file/") == ("/data/file", :blocked(:not_folder))
  expect ending(kiosk, "/data/link") == ("/data/file", :blocked(:not_folder))
  expect ending(kiosk, "/data/new/") == ("/data/new", :blocked(:missing_folder))
}

test "a link that's staged in scratch space is gone after a restart" {
  kiosk = sample(scratch: ["keep -> /data"])
  expect ending(kiosk, "/tmp/keep/x") == ("/data/x", :vacant)
  expect ending(kiosk, "/tmp/keep/x", :restart) == ("/tmp/keep", :blocked(:missing_folder))
}

test "40 links are followed, and no more" {
  kiosk = sample(system: ["here -> .", "loop -> loop/loop"])
  expect ending(kiosk, "/here".repeat(40)) == ("/", :found(:folder))
  expect ending(kiosk, "/here".repeat(41)) == ("/here", :blocked(:too_many_links))
  expect ending(kiosk, "/loop") == ("/loop", :blocked(:too_many_links))
}

test "names and paths have Linux's limits, in bytes" {
  kiosk = sample()
  expect ending(kiosk, "/" + "a".repeat(255)).1 == :vacant
  expect ending(kiosk, "/" + "é".repeat(128)).1 == :blocked(:name_too_long)
  expect ending(kiosk, "/" + system.decode_file_name([0xff; 255])).1 == :vacant
  expect ending(kiosk, "/".repeat(4095)).1 == :found(:folder)
  expect ending(kiosk, "/".repeat(4096)).1 == :blocked(:path_too_long)
}

test "mkdir makes the path's own folders, where the area can be written" {
  kiosk = sample(system: ["scans -> /tmp", "cache -> /tmp/cache"])
  route = follow(kiosk, :restart, "/scans/a/b/file", makes_folders: true)
  expect route.made == [place("/tmp/a"), place("/tmp/a/b")] and route.end == :vacant
  expect follow(kiosk, :restart, "/tmp/a/", makes_folders: true).end == :found(:folder)
  expect follow(kiosk, :restart, "/var/a", makes_folders: true).end == :blocked(:read_only)
  expect follow(kiosk, :restart, "/cache/a", makes_folders: true).end == :blocked(:missing_target)

  // A link can lead to a folder that the same path has just made.
  expect follow(kiosk, :restart, "/tmp/cache/../../cache/a", makes_folders: true).end == :vacant
}

test "a step's route ends at a link that a restart wipes, with what came before it" {
  var kiosk = sample(system: ["run -> tmp"], scratch: ["keep -> /data"])
  path = "/run/a/../keep/b/x"
  expect follow(kiosk, :first, path, true, each(:lasting, :lasting_but_last)) == Route {
    hops: [Hop { link: place("/run"), target: "tmp" }],
    made: [place("/tmp/a")],
    place: place("/tmp/keep"),
    end: :blocked(:wiped_link),
  }

  kiosk.make(place("/tmp/keep"), :link("/data"), "steps:1")
  expect follow(kiosk, :first, path, true, :lasting).place == place("/data/b/x")
}

test "a route can leave a link in its last name unfollowed" {
  kiosk = sample(system: ["run -> tmp"], scratch: ["keep -> /data"])
  route = follow(kiosk, :first, "/run/keep", following: :lasting_but_last)
  expect route.place == place("/tmp/keep") and route.end == :found(:link("/data"))
}
