2027-01-07T06:00:00-04:00	ok	Amazonas	1443.45	-	-	-	-
2027-01-07T06:30:00-04:00	ok	Amazonas	1451.56	upstream	Careiro da Várzea	42.38	2027-01-07T09:07:00-04:00
2027-01-07T07:00:00-04:00	ok	Amazonas	1459.10	upstream	Careiro da Várzea	34.85	2027-01-07T09:19:00-04:00
2027-01-07T07:30:00-04:00	ok	Paraná do Careiro	1467.14	upstream	Careiro da Várzea	26.80	2027-01-07T09:10:00-04:00
2027-01-07T08:00:00-04:00	off-chart	-	-	-	-	-	-
2027-01-07T08:30:00-04:00	ok	Paraná do Careiro	1483.27	upstream	Careiro da Várzea	10.67	2027-01-07T09:10:00-04:00
2027-01-07T09:10:00-04:00	ok	Paraná do Careiro	1493.95	upstream	Careiro da Várzea	0.00	2027-01-07T09:10:00-04:00
2027-01-07T09:30:00-04:00	ok	Paraná do Careiro	1493.94	stopped	Careiro da Várzea	0.01	-
2027-01-07T10:00:00-04:00	ok	Paraná do Careiro	1500.44	upstream	Iranduba	36.85	2027-01-07T12:18:00-04:00
2027-01-07T10:10:00-04:00	ok	Solimões	1511.18	downstream	Jatuarana	69.13	-
2027-01-07T10:30:00-04:00	ok	Negro	1512.60	upstream	Manaus	9.61	2027-01-07T11:06:00-04:00
2027-01-07T10:50:00-04:00	ok	Negro	1518.99	upstream	Manaus	3.21	2027-01-07T11:01:00-04:00
