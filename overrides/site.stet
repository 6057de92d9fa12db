// The rules that the control room supplies: protection groups, and who may sign for an override as
// it ages.
import unicode

// Free text, such as a reason. It's kept as it was typed, so it may be blank or unsafe to print.
pub type Remark = Text

// A name. It's one printable line, so that it can't forge a line of the register. Names are matched
// exactly, so a space at either end would make it another name.
pub type Label = Text where is_label(it), "must be one line of text, with no space at either end"

fn is_label(text: Str) -> Bool {
  not text.is_blank()
    and not text.chars.any(c => c.is_unsafe_to_print())
    and unicode.trim(text) == text
}

// Devices that protect an area together. A device may be in several groups.
pub data Group {
  name: Label,
  area: Label,
  devices: Set<Label>,
  minimum: Size,
  patrol: PatrolTerms? = none,  // With none, a patrol can't stand in for this group's devices.
}

pub data PatrolTerms {
  minimum: Size,  // the devices that must work even while there's a patrol
  round_every: Duration,
}

// A role that may sign for an override until it's `up_to` old, or at any age if that's none.
pub data Authority { role: Label, up_to: Duration? = none }

pub fn Authority.may_sign(self, age: Duration) -> Bool {
  if @up_to is some(limit) { age < limit } else { true }
}

pub fn Authority.outranks(self, other: Authority) -> Bool {
  limit = other.up_to else return false
  @may_sign(limit)
}

pub type Site {
  pub readonly groups: List<Group>,
  pub readonly authorities: List<Authority>,  // from the most junior to the most senior
  pub readonly reapply_window: Duration,
  pub readonly devices: Set<Label>,  // those of all the groups
}
  // However old an override gets, there's someone to escalate it to.
  claim @authorities.any(authority => authority.up_to is none)
  claim has_distinct_roles(@authorities)
  claim is_junior_to_senior(@authorities)
  claim has_distinct_names(@groups)
  claim @groups.all(group => group.minimum <= group.devices.size)
  claim @reapply_window > 0s

spec fn has_distinct_roles(authorities: [Authority]) -> Bool {
  every later in 0..authorities.size {
    every earlier in 0..later { authorities[earlier].role != authorities[later].role }
  }
}

spec fn is_junior_to_senior(authorities: [Authority]) -> Bool {
  every later in 0..authorities.size {
    every earlier in 0..later {
      if authorities[later].up_to is some(limit) {
        authorities[earlier].up_to is some(lower) and lower <= limit
      }
    }
  }
}

spec fn has_distinct_names(groups: [Group]) -> Bool {
  every later in 0..groups.size {
    every earlier in 0..later { groups[earlier].name != groups[later].name }
  }
}

pub type SiteError =
  | repeated_group(Label)
  | minimum_above_size(Label)
  | patrol_minimum_too_high(Label)
  | lookalike_device(Lookalike)
  | repeated_role(Label)
  | roles_out_of_order(Label)
  | no_top_authority
  | not_positive(Text)

// A group's device, and the name earlier in the rules that it could be taken for.
pub data Lookalike { group: Label, device: Label, earlier: Label }

pub SiteError is Shown {
  fn text(self) -> Text {
    match self {
      :repeated_group(name) => "there are two groups named {name}"
      :minimum_above_size(name) => "the minimum of {name} is more than its number of devices"
      :patrol_minimum_too_high(name) => "the patrol minimum of {name} must be below its minimum"
      :lookalike_device(found) => "{found.device} in {found.group} looks like the device {found.earlier}, but isn't spelled the same"
      :repeated_role(role) => "the role {role} is listed twice"
      :roles_out_of_order(role) => "{role} is listed after a more senior role"
      :no_top_authority => "one role must have no up_to, to sign for the oldest overrides"
      :not_positive(what) => "{what} must be more than zero"
    }
  }
}

// An override that's reapplied within `reapply_window` of its removal keeps its age.
pub fn Site.new(
  take groups: List<Group>,
  take authorities: List<Authority>,
  reapply_window: Duration,
) -> Site fails SiteError {
  claim if succeeds {
    identical(result.groups, old groups)
      and result.authorities == old authorities
      and result.reapply_window == reapply_window
  }

  claim if succeeds {
    every device: Label {
      result.devices.has(device) == result.groups.any(group => group.devices.has(device))
    }
  }

  check_groups(groups)
  check_spellings(groups)
  check_authorities(authorities)
  if not authorities.any(authority => authority.up_to is none) { fail :no_top_authority }
  if reapply_window <= 0s { fail :not_positive("reapply_window") }

  var devices = Set<Label>()
  for group in groups { devices.add_all(group.devices) }
  Site { groups, authorities, reapply_window, devices }
}

fn check_groups(groups: [Group]) fails SiteError {
  claim if succeeds { has_distinct_names(groups) }
  claim if succeeds { groups.all(group => group.minimum <= group.devices.size) }

  var names = Set<Label>()
  for index, group in groups {
    invariant has_distinct_names(groups[..index])
    invariant groups[..index].all(earlier => names.has(earlier.name))

    if not names.add(group.name) { fail :repeated_group(group.name) }
    if group.minimum > group.devices.size { fail :minimum_above_size(group.name) }
    if group.patrol is some(terms) {
      if terms.minimum >= group.minimum { fail :patrol_minimum_too_high(group.name) }
      if terms.round_every <= 0s { fail :not_positive("round_every of {group.name}") }
    }
  }
}

// Two spellings of a device would count as two devices, and one would seem to work while the other
// was out.
fn check_spellings(groups: [Group]) fails SiteError {
  var spellings = Map<Text, Label>()
  for group in groups {
    for device in group.devices {
      earlier = spellings.get_or_insert(likeness(device), device)
      if earlier != device {
        fail :lookalike_device(Lookalike { group: group.name, device, earlier })
      }
    }
  }
}

// Returns the same text for names that differ only in case, in characters that can't be seen, in
// how a letter is encoded, or in their dashes, spaces and underscores. A run of those counts only
// between two digits, so that SD-1-12 isn't taken for SD-11-2.
fn likeness(name: Str) -> Text {
  var seen = "", was_digit = false, is_after_gap = false
  for c in unicode.nfkd(name).chars {
    if unicode.is_default_ignorable(c) { continue }
    if is_dash(c) or c.is_space() or c == '_' {
      is_after_gap = true
      continue
    }

    is_digit = unicode.is_digit(c)
    if was_digit and is_after_gap and is_digit { seen.push('-') }
    seen.push_char(c)
    was_digit = is_digit
    is_after_gap = false
  }

  unicode.name_key(seen)
}

fn is_dash(c: Char) -> Bool { c == minus_sign or unicode.category(c) == :dash_punctuation }

const minus_sign: Char = '\u{2212}'

fn check_authorities(authorities: [Authority]) fails SiteError {
  claim if succeeds {
    has_distinct_roles(authorities) and is_junior_to_senior(authorities)
  }

  for index, authority in authorities {
    invariant has_distinct_roles(authorities[..index])
    invariant is_junior_to_senior(authorities[..index])

    earlier = authorities[..index]
    role = authority.role
    if earlier.any(other => other.role == role) { fail :repeated_role(role) }
    if earlier.any(other => other.outranks(authority)) { fail :roles_out_of_order(role) }
    if not authority.may_sign(0s) { fail :not_positive("up_to of {role}") }
  }
}

pub fn Site.group(self, name: Str) -> read Group? {
  @groups.first_where(group => group.name == name)
}

pub fn Site.authority(self, role: Str) -> read Authority? {
  @authorities.first_where(authority => authority.role == role)
}

// Returns the most junior authority that may sign for an override of this age.
pub fn Site.authority_needed(self, age: Duration) -> read Authority {
  claim @authorities.has(result) and result.may_sign(age)
  claim @authority(result.role) == result

  @authorities.first_where(authority => authority.may_sign(age))
    else panic("a site has an authority with no limit")
}
