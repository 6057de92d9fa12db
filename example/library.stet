// Uses the library by itself, with no files: one of two detectors can be spared, but not both.
import overrides { Authority, Entry, Group, Label, Register, Request, Site }

fn request(device: Label, now: Moment) -> Entry {
  wanted = Request { device, until: now + 4h, role: "operator", reason: "calibration" }
  Entry { at: now, by: "Ann", event: :override(wanted) }
}

fn main() {
  gas = Group { name: "gas", area: "Wellhead deck", devices: Set.of(["GD-1", "GD-2"]), minimum: 1 }
  roles: List<Authority> = [Authority { role: "operator", up_to: 12h }, Authority { role: "OIM" }]
  var register = Register.new(Site.new([gas], roles, reapply_window: 8h))

  now = Clock.now()
  if register.record(request("GD-1", now)) is none { Console.print("GD-1 is overridden") }
  if register.check(request("GD-2", now)) is some(why) { Console.print("GD-2 can't be: {why}") }

  for row in overrides.report(register, now + 13h).overrides {
    Console.print("after 13 hours, {row.device} is {row.overdue} and needs {row.needs}")
  }
}
