# The library workers' agreement that's about to expire.
[1.1]    term 2024-07-01 to 2027-06-30
[12.1]   pay hourly
[12.2]   hours 37.5, 20
[12.3]   round half up to 0.01
[12.4]   order raise, step, promotion

[App. A] grade Page:       17.00 17.60 18.20
[App. A] grade Clerk:      19.00 19.75 20.50 21.25 22.00
[App. A] grade Technician: 21.50 22.40 23.30 24.20 25.10

[13.1]   raise 2% on 2025-07-01
[13.2]   raise 2% on 2026-07-01
[14.1]   steps on anniversary

[15.1]   promote Page to Clerk: at least 4% more
[15.2]   promote Clerk to Technician: at least 4% more
