// The state of a platform's overrides, and the rules for changing it.
import ./entries { Entry, Event, Mistake, Refusal, Request, Shortfall }
import ./site { Group, Label, Site }

pub data Override {
  since: Moment,
  until: Moment,  // when it expires
  reason: Label,
}

pub data Fault { since: Moment, reason: Label }
pub data Refused { entry: Entry, refusal: Refusal }

pub type Register {
  pub readonly site: Site,
  pub readonly latest: Moment? = none,  // the time of the last entry
  pub readonly overrides: Map<Label, Override> = Map(),
  pub readonly faults: Map<Label, Fault> = Map(),
  pub readonly refused: List<Refused> = [],
}

pub fn Register.new(take site: Site) -> Register { Register { site } }

// Applies an entry and returns none, or else adds it to `refused` and returns why.
pub fn Register.record(edit self, entry: Entry) -> Refusal? fails Mistake {
  verdict = @check(entry)
  @latest = entry.at
  if verdict is some(refusal) { @refused.push(Refused { entry, refusal }) } else { @apply(entry) }

  verdict
}

// Returns what `record` would, and changes nothing.
pub fn Register.check(self, entry: Entry) -> Refusal? fails Mistake {
  @check_time(entry.at)
  match entry.event {
    :override(request) => {
      @check_device(request.device)
      @override_refusal(request, entry.at)
    }
    :remove(removal) => {
      @check_device(removal.device)
      if @overrides.has(removal.device) { none } else { :not_overridden }
    }
    :fault(report) => {
      @check_device(report.device)
      none
    }
    :repair(repair) => {
      @check_device(repair.device)
      if @faults.has(repair.device) { none } else { :not_faulty }
    }
  }
}

internal fn Register.check_time(self, now: Moment) fails Mistake {
  if @latest is some(latest) and now < latest { fail :out_of_order }
}

fn Register.check_device(self, device: Label) fails Mistake {
  if not @site.devices.has(device) { fail :unknown_device(device) }
}

fn Register.override_refusal(self, request: Request, now: Moment) -> Refusal? {
  if @overrides.has(request.device) { return :already_overridden }
  if request.until <= now { return :ends_too_soon }
  @protection_refusal(request.device)
}

// Says why the device can't be spared, if it can't.
fn Register.protection_refusal(self, device: Label) -> Refusal? {
  for group in @site.groups {
    if not group.devices.has(device) { continue }
    working = group.devices.count(other => other != device and @is_working(other))
    if working < group.minimum {
      return :below_minimum(Shortfall { group: group.name, working, minimum: group.minimum })
    }
  }

  none
}

fn Register.apply(edit self, entry: Entry) {
  now = entry.at
  match entry.event {
    :override(request) => @overrides[request.device] = Override {
      since: now,
      until: request.until,
      reason: request.reason,
    }
    :remove(removal) => @overrides.swap_remove(removal.device)
    :fault(report) => {
      since = @faults.get(report.device)?.since else now
      @faults[report.device] = Fault { since, reason: report.reason }
    }
    :repair(repair) => @faults.swap_remove(repair.device)
  }
}

// An override that has expired is still on the device, so the time doesn't come into this.
pub fn Register.is_working(self, device: Str) -> Bool {
  not @overrides.has(device) and not @faults.has(device)
}

pub fn Register.working(self, group: Group) -> Size {
  group.devices.count(device => @is_working(device))
}
