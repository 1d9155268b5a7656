# What the employer said at the table.
[Letter 1] no pay cuts
[Letter 2] raise of at least 3% by 2027-10-01
[Letter 3] minimum rate 18.00 from 2028-01-01
[May 12]   promotion gains at least 4%
