2026-07-01T06:00:00Z started J1 on P2 -- burst main
