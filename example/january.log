2027-01-08T06:40:00Z started J2 on P3 -- burst main
2027-01-08T07:05:00Z stuck V2 -- spindle sheared
