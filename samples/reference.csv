time,temperature,event
0:00,200.2,charge
0:05,176.4,
0:10,157.3,
0:15,142.2,
0:20,130.3,
0:25,121.3,
0:30,114.0,
0:35,108.6,
0:40,104.7,
0:45,101.8,
0:50,99.8,
0:55,98.4,
1:00,97.8,
1:05,97.5,
1:10,97.5,
1:15,98.2,
1:20,98.9,
1:25,100.0,
1:30,100.8,
1:35,101.9,
1:40,103.4,
1:45,104.6,
1:50,106.1,
1:55,107.4,
2:00,108.9,
2:05,110.5,
2:10,112.0,
2:15,113.4,
2:20,114.8,
2:25,116.5,
2:30,118.0,
2:35,119.6,
2:40,121.0,
2:45,122.6,
2:50,124.0,
2:55,125.5,
3:00,127.0,
3:05,128.3,
3:10,129.8,
3:15,131.2,
3:20,132.9,
3:25,134.1,
3:30,135.6,
3:35,136.9,
3:40,138.2,
3:45,139.4,
3:50,141.0,
3:55,142.2,
4:00,143.6,
4:05,144.7,
4:10,146.1,
4:15,147.5,
4:20,148.8,
4:25,149.7,
4:30,150.9,
4:35,152.3,
4:40,153.6,
4:45,154.7,
4:50,155.9,
4:55,156.9,
5:00,158.3,
5:05,159.5,
5:10,160.4,
5:15,161.4,
5:20,162.6,
5:25,163.9,
5:30,164.6,
5:35,165.9,
5:40,166.9,
5:45,168.0,
5:50,169.0,
5:55,170.1,
6:00,171.3,
6:05,172.2,
6:10,173.3,
6:15,174.1,
6:20,175.0,
6:25,176.1,
6:30,176.6,
6:35,177.9,
6:40,178.9,
6:45,179.6,
6:50,180.7,
6:55,181.5,
7:00,182.2,
7:05,183.3,
7:10,184.1,
7:15,185.0,
7:20,185.9,
7:25,186.9,
7:30,187.6,
7:35,188.4,
7:40,189.3,
7:45,189.9,
7:50,191.0,
7:55,191.5,
8:00,192.5,
8:05,193.1,
8:10,193.9,
8:15,194.7,
8:20,195.7,
8:25,196.3,first crack
8:30,196.9,
8:35,197.7,
8:40,198.3,
8:45,199.2,
8:50,199.8,
8:55,200.7,
9:00,201.1,
9:05,201.9,
9:10,202.5,
9:15,203.2,
9:20,204.0,
9:25,204.6,
9:30,205.3,
9:35,206.0,
9:40,206.7,
9:45,207.0,
9:50,207.8,
9:55,208.2,
10:00,209.0,
10:05,209.8,
10:10,210.2,
10:15,210.7,
10:20,211.4,
10:25,212.0,drop
