# Safety Override Register
Replays a platform's temporary sensor overrides into a handover register. The library is in overrides/, and the command that drives it is in src/.
