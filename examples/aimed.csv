line,star,altitude,pier,mount_ra,mount_dec,miss,verdict
2,M42,29.5,west,05:36:49.00,-05:17:08,,aimed
3,"M31, core",54.2,east,00:44:16.87,+41:31:30,,aimed
4,Polaris,52.1,east,02:38:40.20,+89:31:27,,aimed
5,Mintaka,36.5,west,05:33:36.33,-00:11:55,,aimed
6,,35.7,east,00:00:10.27,+30:34:36,,aimed
