# Notes

## Open questions
- **Does the application always have permission?** The spec names no user, and staged owners are
  often not the image's (as under fakeroot). So owners and modes are ignored, and a write fails only
  for where its path leads.
- **Does the kiosk make missing attachment points as it starts?** systemd can, but the spec says that
  what's staged in scratch space is absent. So an attachment point has to be a folder that's there
  after a restart, and no area can be attached inside scratch space.
- **Does the application make its own folders?** It's taken not to, unless its need says `mkdir`.
- **Are hidden files a failure?** They're listed, but don't change the exit code.

## Rules that must always hold
1. A path leads where it would on the running kiosk. Absolute links and parent steps stay inside the
   kiosk, and never reach the build computer.
2. A path for temporary passenger data never passes if it lands in persistent storage.
3. A path that has to survive never passes if its write fails, is wiped, or can't be found by the
   same path after a restart.
4. Nothing that's staged in scratch space is there after a restart.
5. Every file beneath an attachment point is listed as hidden, and no path leads to one.
6. The survey always ends, whatever loops the links make, and changes nothing on the build computer.
