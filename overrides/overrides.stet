// A register of a platform's temporary sensor overrides.
//
// Make a Site with `Site.new` or `read_site`. Then give entries to a Register with `record`, or a
// whole log to `replay` or `read_log`. `Register.check` tries an entry out, `report` describes the
// register, and `ahead` says what it will come to.

pub module

import ./entries
import ./log_file
import ./outlook
import ./patrols
import ./register
import ./report as reports
import ./site
import ./site_file

// The control room's rules.
pub type Site = site.Site
pub type Group = site.Group
pub type PatrolTerms = site.PatrolTerms
pub type Authority = site.Authority
pub type Label = site.Label
pub type Remark = site.Remark
pub type SiteError = site.SiteError
pub type Lookalike = site.Lookalike
pub type BadRules = site_file.BadRules

// Entries, and the answers that they can get.
pub type Entry = entries.Entry
pub type Event = entries.Event
pub type Request = entries.Request
pub type Extension = entries.Extension
pub type Review = entries.Review
pub type FaultReport = entries.FaultReport
pub type OnDevice = entries.OnDevice
pub type Booking = entries.Booking
pub type OnGroup = entries.OnGroup
pub type Pass = entries.Pass
pub type Handover = entries.Handover
pub type Refusal = entries.Refusal
pub type Shortfall = entries.Shortfall
pub type Whereabouts = entries.Whereabouts
pub type Mistake = entries.Mistake
pub type BadLine = log_file.BadLine
pub type Replayed = log_file.Replayed

// The register, and what it holds.
pub type Register = register.Register
pub type Override = register.Override
pub type Signature = register.Signature
pub type Assumed = register.Assumed
pub type Removal = register.Removal
pub type Fault = register.Fault
pub type Shift = register.Shift
pub type Refused = register.Refused
pub type Patrol = patrols.Patrol

// The report.
pub type Report = reports.Report
pub type OverrideRow = reports.OverrideRow
pub type Overdue = reports.Overdue
pub type AssumedRow = reports.AssumedRow
pub type FaultRow = reports.FaultRow
pub type PatrolRow = reports.PatrolRow
pub type GroupRow = reports.GroupRow
pub type Protection = reports.Protection
pub type NextOverride = reports.NextOverride
pub type Permission = reports.Permission
pub type Terms = reports.Terms

// The look ahead.
pub type Length = outlook.Length
pub type Outlook = outlook.Outlook
pub type ShortGroup = outlook.ShortGroup
pub type NextRound = outlook.NextRound
pub type FallingDue = outlook.FallingDue
pub type Extendable = outlook.Extendable

// Reads the control room's rules from JSON.
pub fn read_site(source: [u8]) -> Site fails BadRules { site_file.read_site(source) }

// Replays a log of JSON lines: all of it, or up to and including `as_of`.
pub fn replay(take rules: Site, log: [u8], as_of: Moment? = none) -> Register fails BadLine {
  claim succeeds == (log_file.read_log(old rules, log, as_of) succeeds)
  claim if succeeds {
    identical(result, log_file.read_log(old rules, log, as_of).register)
  }

  log_file.read_log(rules, log, as_of).register
}

// The same, with the time of the log's last entry, which shows whether `as_of` left any out.
pub fn read_log(take rules: Site, log: [u8], as_of: Moment? = none) -> Replayed fails BadLine {
  claim succeeds == (log_file.read_log(old rules, log, as_of) succeeds)
  claim if succeeds { identical(result, log_file.read_log(old rules, log, as_of)) }

  log_file.read_log(rules, log, as_of)
}

// Returns the handover register as it stands at `now`, which can't be before the last entry.
pub fn report(state: Register, now: Moment) -> Report fails Mistake {
  claim succeeds == (reports.report(state, now) succeeds)
  claim if succeeds { identical(result, reports.report(state, now)) }

  reports.report(state, now)
}

// Looks ahead from `now`, which can't be before the last entry, to `length` later. It assumes that
// nothing more is logged, except that each patrol that's cover now keeps to its rounds.
pub fn ahead(state: Register, now: Moment, length: Length) -> Outlook fails Mistake {
  claim succeeds == (outlook.ahead(state, now, length) succeeds)
  claim if succeeds { identical(result, outlook.ahead(state, now, length)) }

  outlook.ahead(state, now, length)
}
