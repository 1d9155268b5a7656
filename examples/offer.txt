# The employer's offer: "7% over three years, and 1,000 on signing".
[1.1]    term 2027-07-01 to 2030-06-30
[12.1]   pay hourly
[12.2]   hours 37.5, 20
[12.3]   round half up to 0.01
[12.4]   order raise, promotion, step

[App. A] grade Assistant:  17.69 18.31 18.75
[App. A] grade Clerk:      19.77 20.55 21.33 22.11 22.89
[App. A] grade Technician: 22.37 23.31 24.25 25.17 26.11
[App. B] move Page to Assistant: same step

[13.1]   raise 3% on 2027-10-01
[13.2]   raise 2% on 2028-07-01
[13.3]   raise 2% on 2029-07-01
[13.4]   bonus 1000 prorated on 2027-07-15
[14.1]   steps on anniversary
[14.2]   hire Technician at step 3 from 2028-01-01

[15.1]   promote Assistant to Clerk: at least 4% more
[15.2]   promote Clerk to Technician: next higher rate, reset anniversary
