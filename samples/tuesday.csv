time,temperature,event
0:00,200.3,charge
0:05,176.1,
0:10,157.3,
0:15,142.3,
0:20,130.6,
0:25,121.1,
0:30,114.1,
0:35,108.6,
0:40,104.6,
0:45,101.7,
0:50,99.7,
0:55,98.4,
1:00,97.7,
1:05,97.6,
1:10,97.6,
1:15,97.8,
1:20,99.0,
1:25,99.7,
1:30,100.7,
1:35,102.0,
1:40,103.2,
1:45,104.6,
1:50,105.9,
1:55,107.4,
2:00,108.7,
2:05,110.5,
2:10,111.7,
2:15,113.4,
2:20,114.9,
2:25,116.5,
2:30,117.9,
2:35,119.5,
2:40,120.6,
2:45,122.5,
2:50,124.0,
2:55,125.4,
3:00,127.1,
3:05,128.1,
3:10,129.4,
3:15,130.3,
3:20,131.8,
3:25,132.7,
3:30,133.8,
3:35,135.4,
3:40,136.3,
3:45,137.4,
3:50,138.5,
3:55,139.3,
4:00,140.4,
4:05,141.7,
4:10,142.4,
4:15,143.7,
4:20,144.5,
4:25,145.7,
4:30,146.5,
4:35,147.8,
4:40,148.7,
4:45,149.4,
4:50,150.2,
4:55,151.2,
5:00,152.2,
5:05,153.0,
5:10,154.0,
5:15,155.0,
5:20,155.7,
5:25,156.5,
5:30,157.5,
5:35,158.4,
5:40,159.6,
5:45,160.5,
5:50,161.8,
5:55,162.6,
6:00,163.5,
6:05,164.6,
6:10,165.6,
6:15,166.5,
6:20,167.6,
6:25,168.6,
6:30,169.2,
6:35,170.4,
6:40,,
6:45,,
7:05,175.9,
7:10,176.7,
7:15,177.7,
7:20,178.3,
7:25,179.4,
7:30,180.1,
7:35,181.0,
7:40,181.8,
7:45,182.6,
7:50,183.4,
7:55,184.3,
8:00,185.3,
8:05,185.9,
8:10,186.6,
8:15,187.4,
8:20,188.0,
8:25,188.9,
8:30,189.8,
8:35,190.2,
8:40,191.4,
8:45,192.3,
8:50,193.1,
8:55,194.0,
9:00,194.9,
9:05,195.9,
9:10,196.6,first crack
9:15,197.5,
9:20,198.2,
9:25,199.0,
9:30,199.8,
9:35,200.6,
9:40,201.3,
9:45,202.2,
9:50,203.1,
9:55,203.7,
10:00,204.5,
10:05,205.4,
10:10,206.0,
10:15,206.9,
10:20,207.6,
10:25,208.2,
10:30,208.9,
10:35,209.9,
10:40,210.6,
10:45,211.3,
10:50,212.0,drop
