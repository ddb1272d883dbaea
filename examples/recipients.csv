phone,time_zone,name,amount,date,quiet_from,quiet_until
+447700900101,Europe/London,Ann Lee,£12.50,5 March,,
+12025550101,America/New_York,Zoë Marsh,"$1,200.00",5 March,,
+12135550101,America/Los_Angeles,Bo Diaz,$80.00,6 March,19:00,10:30
555-0199,America/Chicago,Cy Young,$15.00,6 March,,
