SAFETY OVERRIDE REGISTER at 2027-01-06 06:00Z
Ann took over from Ben at 2027-01-06 06:00Z.

UNPROTECTED GROUPS
  Group          Area          Working  Minimum  State
  turbine-flame  Turbine hall  1 of 3   2        UNPROTECTED

OVERDUE FOR REVIEW
  Device  Age     Needs       Why
  FD-301  21h00m  supervisor  expired and not removed, outgrew its signature, missed at handover

OVERRIDES
  Device  Age     Expires                      Signed by            Reason
  GD-101  22h00m  2027-01-06 18:00Z            Sigrid (supervisor)  new head drifts
  FD-301  21h00m  2027-01-05 13:00Z (EXPIRED)  Ann (operator)       clean optics
  GD-102  1h20m   2027-01-06 09:00Z            Ben (operator)       calibration

REFUSED AND NOT REMOVED: none

FAULTS
  Device  Since              Reason
  FD-302  2027-01-06 02:00Z  no signal

PATROLS
  Group         By   Until              Last round
  wellhead-gas  Pat  2027-01-06 10:00Z  2027-01-06 05:45Z

ALL GROUPS
  Group          Area             Working  Minimum  State
  wellhead-gas   Wellhead deck    2 of 4   3        covered by patrol
  hvac-intake    Living quarters  2 of 2   1        protected
  turbine-flame  Turbine hall     1 of 3   2        UNPROTECTED
  galley-smoke   Living quarters  2 of 2   1        protected

ONE MORE OVERRIDE
  Yes, by operator, under patrol and to 2027-01-06 10:00Z at the latest
    GD-103, GD-104
  Yes, by operator
    GD-201, SD-401, SD-402
  No: turbine-flame would have 1 working, needs 2, and has no valid cover
    FD-302
  No: turbine-flame would have 0 working, needs 2, and has no valid cover
    FD-303

REFUSED ENTRIES
  At                 By   Entry            Why
  2027-01-05 21:00Z  Ben  override GD-101  at its age it needs supervisor
  2027-01-06 04:40Z  Ben  override GD-102  wellhead-gas would have 2 working, needs 3, and has no valid cover
