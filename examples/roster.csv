name,grade,step,hired,hours,promoted,to,reset
"Okafor, Ada",Page,3,2019-09-01,20,,,
Ben Ruiz,Clerk,4,2024-03-01,,2028-02-01,Technician,
Cy Tran,Technician,1,2012-05-14,,,,2027-02-01
Dee Moss,Technician,,2028-01-10,,,,
