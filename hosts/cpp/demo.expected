0:02  Head north on High Street.
0:49  The church ahead is St. Anne's, founded by the weavers around 1400.
0:54  Its tower burned down twice, and each time the town sold the bells to pay for a new one.
1:00  (cutting in) In 60 meters, turn right onto the Arcade, then turn left onto Mill Lane.
1:06  Its tower burned down twice, and each time the town sold the bells to pay for a new one.
1:13  The second time, nobody could afford to buy them back, and they now ring in a town forty miles away.
1:21  The tower has been silent ever since.
1:47  In 20 meters, turn right onto the Arcade, then turn left onto Mill Lane.
3:14  In 70 meters, at the stone fountain, turn right onto Castle Hill.
3:30  (again) In 40 meters, at the stone fountain, turn right onto Castle Hill.
3:46  At the stone fountain, turn right onto Castle Hill.
4:30  You've left the route. I'm finding a new one.
4:34  Head north on Mill Lane. In 50 meters, turn right onto Rampart Road.
4:58  In 20 meters, turn right onto Rampart Road.
5:31  This is Market Square. When you're ready, leave by Rampart Road, heading east.
5:37  It was laid out in 1250.
5:39  The market is on Fridays.
5:41  When you're ready, leave by Rampart Road, heading east.
8:25  Head east on Rampart Road.
8:36  You have arrived at the castle.
