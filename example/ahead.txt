LOOK AHEAD from 2027-01-06 06:00Z to 2027-01-06 18:00Z
Assumes that nothing is removed or repaired, and that rounds are kept.

SHORT GROUPS
  Unprotected from   Group          Area           Patrol is enough  Restore
  now                turbine-flame  Turbine hall   no                1 of FD-301, FD-302
  2027-01-06 10:00Z  wellhead-gas   Wellhead deck  yes               1 of GD-101, GD-102

NEXT ROUNDS
  Due                Group         By
  2027-01-06 06:45Z  wellhead-gas  Pat

FALLING DUE
  From               Device  Why                     Needs       Extension
  now                FD-301  expires                 supervisor  No: turbine-flame would have 1 working, needs 2, and has no valid cover
  now                FD-301  outgrows its signature  supervisor  -
  now                FD-301  missed at handover      supervisor  -
  2027-01-06 09:00Z  GD-102  expires                 supervisor  Yes, to 2027-01-06 10:00Z at the latest
  2027-01-06 16:40Z  GD-102  outgrows its signature  supervisor  -
  2027-01-06 18:00Z  GD-101  expires                 supervisor  No: the cover for wellhead-gas ends first, at 2027-01-06 10:00Z
