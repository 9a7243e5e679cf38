vehicle TRUCK-12
2027-01-05T08:00:00Z 18FEEE00 82FFFFFFFFFFFFFF
2027-01-05T08:00:05Z 2A0 00F123
2027-01-05T08:00:10Z 18FEEE00 93FFFFFFFFFFFFFF
2027-01-05T08:00:15Z 2A0 00FC4A
2027-01-05T08:00:20Z 18FEEE00 98FFFFFFFFFFFFFF
2027-01-05T08:00:25Z 2A0 00FBFF
2027-01-05T08:00:30Z 18FEEE00 96FFFFFFFFFFFFFF
2027-01-05T08:00:35Z 2A0 00F064
2027-01-05T08:00:40Z 18FEEE00 92FFFFFFFFFFFFFF
2027-01-05T08:00:50Z 18FEEE00 8CFFFFFFFFFFFFFF
