room,start,end,status,temperature,title
sanctuary,2027-01-03 09:00,2027-01-03 10:15,booked,,First service
sanctuary,2027-01-03 11:00,2027-01-03 12:15,booked,,Second service
nursery,2027-01-03 08:45,2027-01-03 12:30,canceled,,Child care
sanctuary,2027-01-09 09:00,2027-01-09 12:00,booked,15,Work party
hall,2027-01-01 00:00,2099-01-01 00:00,booked,,Always booked so that you can try it
