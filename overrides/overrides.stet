// A register of a platform's temporary sensor overrides.

pub module

import ./site

pub type Label = site.Label
pub type Site = site.Site
pub type Group = site.Group
pub type PatrolTerms = site.PatrolTerms
pub type Authority = site.Authority
pub type SiteError = site.SiteError
