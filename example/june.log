# Both valves are shut for a leak. Only one is opened again.
2026-06-01T08:00:00Z started J1 on P5 -- leaking joint
2026-06-01T08:20:00Z shut V5 for J1
2026-06-01T08:30:00Z shut V6 for J1
2026-06-02T15:00:00Z finished J1
2026-06-02T15:10:00Z opened V6
