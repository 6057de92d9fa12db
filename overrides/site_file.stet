// Reads the control room's rules from JSON.
import json { Json }
import time
import ./site { Authority, Group, Label, PatrolTerms, Site }

pub data BadRules { message: Text }

pub BadRules is Shown {
  fn text(self) -> Text { @message }
}

data SiteFile is Json {
  groups: List<GroupFile>,
  authorities: List<AuthorityFile>,
  reapply_window: DurationText,
}

data GroupFile { name: Label, area: Label, devices: Devices, minimum: Size, patrol: PatrolFile? }
data PatrolFile { minimum: Size, round_every: DurationText }
data AuthorityFile { role: Label, up_to: DurationText? }

// A name that's there twice was probably meant for another device.
type Devices = List<Label> where Set.of(it).size == it.size, "lists a device twice"

type DurationText = Text
  where time.parse_duration(it) is not none, "must be a length of time, such as 30m, 12h or 7d"

fn duration(text: DurationText) -> Duration {
  time.parse_duration(text) else panic("the type has checked it")
}

// An unknown field is an error, since a misspelled `up_to` would give a role unlimited authority.
pub fn read_site(source: [u8]) -> Site fails BadRules {
  file = json.decode_strict<SiteFile>(source) catch e { fail BadRules { message: "{e}" } }
  groups = file.groups.map(group => Group {
    name: group.name,
    area: group.area,
    devices: Set.of(group.devices),
    minimum: group.minimum,
    patrol: group.patrol.map(terms => PatrolTerms {
      minimum: terms.minimum,
      round_every: duration(terms.round_every),
    }),
  })

  authorities = file.authorities.map(authority => Authority {
    role: authority.role,
    up_to: authority.up_to.map(limit => duration(limit)),
  })

  Site.new(groups, authorities, duration(file.reapply_window)) catch e {
    fail BadRules { message: e.text() }
  }
}
