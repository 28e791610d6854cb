1 0d000000c5b71ac082df30766b464c616d70203101576178204c616d7020576f726b73686f700ac2cb8487f812282d19
1 421270db7dbaeda7ee790054
3112 c0285b
48 c0d0f4
79 c0285b
50 c0d0f4
77 c0285b
52 c0d0f4
76 c0285b
52 c0d0f4
76 c0285b
52 c0d0f4
76 c0285b
52 c0d0f4
76 c0285b
52 c0d0f4
75 c0285b
54 c0d0f4
74 c0285b
54 c0d0f4
73 c0285b
56 c0d0f4
72 c0285b
56 c0d0f4
71 c0285b
58 c0d0f4
69 c0285b
60 c0d0f4
67 c0285b
62 c0d0f4
65 c0285b
64 c0d0f4
63 c0285b
66 c0d0f4
60 c0285b
70 c0d0f4
57 c0285b
72 c0d0f4
55 c0285b
74 c0d0f4
53 c0285b
76 c0d0f4
51 c0285b
78 c0d0f4
49 c0285b
80 c0d0f4
48 c0285b
80 c0d0f4
47 c0285b
82 c0d0f4
46 c0285b
82 c0d0f4
46 c0285b
82 c0d0f4
45 c0285b
84 c0d0f4
44 c0285b
84 c0d0f4
44 c0285b
84 c0d0f4
44 c0285b
84 c0d0f4
44 c0285b
84 c0d0f4
44 c0285b
84 c0d0f4
44 c0285b
84 c0d0f4
44 c0285b
84 c0d0f4
44 c0285b
84 c0d0f4
44 c0285b
84 c0d0f4
44 c0285b
84 c0d0f4
44 c0285b
84 c0d0f4
44 c0285b
84 c0d0f4
44 c0285b
84 c0d0f4
44 c0285b
84 c0d0f4
44 c0285b
84 c0d0f4
44 c0285b
84 c0d0f4
44 c0285b
84 c0d0f4
44 c0285b
84 c0d0f4
44 c0285b
84 c0d0f4
44 c0285b
84 c0d0f4
44 c0285b
84 c0d0f4
44 c0285b
84 c0d0f4
44 c0285b
84 c0d0f4
44 c0285b
84 c0d0f4
44 c0285b
84 c0d0f4
44 c0285b
84 c0d0f4
44 c0285b
84 c0d0f4
44 c0285b
84 c0d0f4
44 c0285b
84 c0d0f4
44 c0285b
84 c0d0f4
44 c0285b
84 c0d0f4
44 c0285b
84 c0d0f4
44 c0285b
84 c0d0f4
44 c0285b
84 c0d0f4
44 c0285b
84 c0d0f4
44 c0285b
84 c0d0f4
44 c0285b
84 c0d0f4
44 c0285b
84 c0d0f4
44 c0285b
84 c0d0f4
44 c0285b
84 c0d0f4
44 c0285b
84 c0d0f4
44 c0285b
84 c0d0f4
44 c0285b
25 c0d0f4
6 c115d182fa4116d3834408f53bb8f50019b80b19b80b00
53 c0d0f4
44 c0285b
24 c0d0f4
8 c115d182fa4116d3834408f53bb8f50019b80b19b80b00
52 c0d0f4
44 c0285b
23 c0d0f4
10 c115d182fa4116d3834408f53bb8f50019b80b19b80b00
51 c0d0f4
44 c0285b
22 c0d0f4
12 c115d182fa4116d3834408f53bb8f50019b80b19b80b00
50 c0d0f4
44 c0285b
21 c0d0f4
14 c115d182fa4116d3834408f53bb8f50019b80b19b80b00
49 c0d0f4
44 c0285b
21 c0d0f4
14 c115d182fa4116d3834408f53bb8f50019b80b19b80b00
49 c0d0f4
44 c0285b
21 c0d0f4
14 c115d182fa4116d3834408f53bb8f50019b80b19b80b00
49 c0d0f4
44 c0285b
21 c0d0f4
14 c115d182fa4116d3834408f53bb8f50019b80b19b80b00
49 c0d0f4
44 c0285b
21 c0d0f4
14 c115d182fa4116d3834408f53bb8f50019b80b19b80b00
49 c0d0f4
44 c0285b
21 c0d0f4
14 c115d182fa4116d3834408f53bb8f50019b80b19b80b00
49 c0d0f4
44 c0285b
22 c0d0f4
12 c115d182fa4116d3834408f53bb8f50019b80b19b80b00
50 c0d0f4
44 c0285b
23 c0d0f4
10 c115d182fa4116d3834408f53bb8f50019b80b19b80b00
51 c0d0f4
44 c0285b
24 c0d0f4
8 c115d182fa4116d3834408f53bb8f50019b80b19b80b00
52 c0d0f4
44 c0285b
25 c0d0f4
6 c115d182fa4116d3834408f53bb8f50019b80b19b80b00
53 c0d0f4
44 c0285b
84 c0d0f4
44 c0285b
84 c0d0f4
44 c0285b
84 c0d0f4
44 c0285b
84 c0d0f4
44 c0285b
84 c0d0f4
44 c0285b
84 c0d0f4
44 c0285b
84 c0d0f4
44 c0285b
84 c0d0f4
44 c0285b
84 c0d0f4
44 c0285b
84 c0d0f4
44 c0285b
84 c0d0f4
44 c0285b
84 c0d0f4
44 c0285b
84 c0d0f4
44 c0285b
84 c0d0f4
44 c0285b
84 c0d0f4
44 c0285b
84 c0d0f4
44 c0285b
84 c0d0f4
44 c0285b
84 c0d0f4
44 c0285b
84 c0d0f4
44 c0285b
84 c0d0f4
44 c0285b
84 c0d0f4
44 c0285b
84 c0d0f4
44 c0285b
84 c0d0f4
44 c0285b
84 c0d0f4
44 c0285b
84 c0d0f4
44 c0285b
84 c0d0f4
44 c0285b
84 c0d0f4
44 c0285b
84 c0d0f4
44 c0285b
84 c0d0f4
44 c0285b
84 c0d0f4
44 c0285b
84 c0d0f4
44 c0285b
84 c0d0f4
44 c0285b
84 c0d0f4
44 c0285b
84 c0d0f4
44 c0285b
84 c0d0f4
44 c0285b
84 c0d0f4
44 c0285b
84 c0d0f4
44 c0285b
84 c0d0f4
44 c0285b
84 c0d0f4
44 c0285b
84 c0d0f4
44 c0285b
84 c0d0f4
45 c0285b
82 c0d0f4
46 c0285b
82 c0d0f4
46 c0285b
82 c0d0f4
46 c0285b
82 c0d0f4
47 c0285b
80 c0d0f4
48 c0285b
80 c0d0f4
49 c0285b
78 c0d0f4
50 c0285b
78 c0d0f4
51 c0285b
76 c0d0f4
53 c0285b
74 c0d0f4
55 c0285b
72 c0d0f4
59 c0285b
66 c0d0f4
1055 c0285b
1 a10216d318f800c02d4d834408f53bb8f51a001bb71ae0f6af1ae0f6af6000f1190054
11951 0000000000003940
6 0000000000003e40
121 0000000000003940
8 0000000000003e40
119 0000000000003940
10 0000000000003e40
117 0000000000003940
12 0000000000003e40
115 0000000000003940
14 0000000000003e40
114 0000000000003940
14 0000000000003e40
114 0000000000003940
14 0000000000003e40
114 0000000000003940
14 0000000000003e40
114 0000000000003940
14 0000000000003e40
114 0000000000003940
14 0000000000003e40
115 0000000000003940
12 0000000000003e40
117 0000000000003940
10 0000000000003e40
119 0000000000003940
8 0000000000003e40
121 0000000000003940
6 0000000000003e40
7883 0000000000003940
1 82bc52ab6901b879028badf8b2e2b452544474cc5640e2ce767c44ec604040e287fe900a68285740e2d3b8daab189441
1 40e26fab647f0fa95740e2c1f9a16491a24240e2177cbe2e203f5840e2ed16e3e2a09b4340e227938da44fdb5840e2b4
1 edae9a918e4440e24713c16c536e5940e2695b1600ae8a4540e2211f4813e1e85940e2673d2a87409f4640e263642bbe
1 b63d5a40e2fce5e1098bd94740e2fd25af04666b5a40e23812f9f0fb3a4940e2283c53ef537c5a40e2e3e9ef332eb94a
1 40e20000000000805a40e2e113de50a2444c40e20000000000805a40e2b701797ec2d34d40e20000000000805a40e28d
1 ef13ace2624f40e20000000000805a40e2b16ed76c01795040e20000000000805a40e29ce5a48391405140e200000000
1 00805a40e2885c729a21085240e20000000000805a40e273d33fb1b1cf5240e20000000000805a40e25d4a0dc8419753
1 40e20000000000805a40e248c1daded15e5440e20000000000805a40e23438a8f561265540e20000000000805a40e21f
1 af750cf2ed5540e20000000000805a40e20926432382b55640e20000000000805a40e2f59c103a127d5740e200000000
1 00805a40e2e013de50a2445840e20000000000805a40e2cb8aab67320c5940e20000000000805a40e2b501797ec2d359
1 40e20000000000805a40e2a0784695529b5a40e20000000000805a40e28cef13ace2625b40e20000000000805a40e277
1 66e1c2722a5c40e20000000000805a40e261ddaed902f25c40e20000000000805a40e24d547cf092b95d40e200000000
1 00805a40e238cb490723815e40e20000000000805a40e22342171eb3485f40e20000000000805a40e2875c729a210860
1 40e20000000000805a40e2fd17d9a5e96b6040e20000000000805a40e273d33fb1b1cf6040e20000000000805a40e2e8
1 8ea6bc79336140e2aff3b5f0e97f5a40e2cdd67a2d3f976140e20b75b490597c5a40e29df2ea879bfa6140e263c46a6c
1 9c6e5a40e2e0e4e56ec45c6240e243ed020cf44c5a40e2d5c5d27393bc6240e271f1589771125a40e25349b625351863
1 40e279a2eda5acbc5940e26753f0a34f6b6340e2b97c0811814b5940e2a79d84cefaae6340e2cff6e9d8ccbc5840e205
1 0eb7c0fadc6340e2d9f4f2b44b135840e2e7f8d2184cf56340e2cfd4ee22ad565740e2a594bd9226fe6340e251842e3c
1 66915640e20000000000006440e2670d6125d6c95540e20000000000006440e27b96930e46025540e200000000000064
1 40e2901fc6f7b53a5440e20000000000006440e2a5a8f8e025735340e20000000000006440e2bb312bca95ab5240e200
1 00000000006440e2cfba5db305e45140e20000000000006440e2e443909c751c5140e20000000000006440e2f9ccc285
1 e5545040e20000000000006440e21caceaddaa1a4f40e20000000000006440e245be4fb08a8b4d40e200000000000064
1 40e2081c31feb5074c40e219ed20212dfd6340e2938b959040a94a40e2c115217102f16340e2a84d0e7e06994940e2c7
1 295cea48d16340e2d93a42b8c9ec4840e20573681090986340e28d36c395bb9c4840e2a378a18dcb486340e2fd2e0ed2
1 7c834840e211ff273353eb6240e20000000000804840e25bcf445c6a886240e20000000000804840e2e513de50a22462
1 40e20000000000804840e270587745dac06140e20000000000804840e2fb9c103a125d6140e20000000000804840e285
1 e1a92e4af96040e20000000000804840e20f26432382956040e20000000000804840e2996adc17ba316040e200000000
1 00804840e2485eeb18e49b5f40e20000000000804840e25de71d0254d45e40e20000000000804840e2737050ebc30c5e
1 40e20000000000804840e288f982d433455d40e20000000000804840e29c82b5bda37d5c40e20000000000804840e2b1
1 0be8a613b65b40e20000000000804840e2c7941a9083ee5a40e20000000000804840e2db1d4d79f3265a40e200000000
1 00804840e2f0a67f62635f5940e20000000000804840e20530b24bd3975840e20000000000804840e21bb9e43443d057
1 40e20000000000804840e23042171eb3085740e20000000000804840e244cb490723415640e20000000000804840e259
1 547cf092795540e20000000000804840e26fddaed902b25440e20000000000804840e28366e1c272ea5340e200000000
1 00804840e298ef13ace2225340e20000000000804840e2ad784695525b5240e20000000000804840e2c301797ec29351
1 40e20000000000804840e2d88aab6732cc5040e20000000000804840e2ed13de50a2045040e20000000000804840e203
1 3a2174247a4e40e20000000000804840e22c4c864604eb4c40e20000000000804840e2555eeb18e45b4b40e200000000
1 00804840e2807050ebc3cc4940e20000000000804840e2ab82b5bda33d4840e20000000000804840e2d5941a9083ae46
1 40e20000000000804840e2ffa67f62631f4540e20000000000804840e229b9e43443904340e20000000000804840e253
1 cb490723014240e2857a8fe032824840e201583eba35744040e2ab64c8cf93974840e29fa8b8f7ecf43d40e2232e4f49
1 e6df4840e2dd5f908f51673b40e2a451a4741d834940e234cb048b7f8f3940e2bc5433de9b8b4a40e2b5f5ec023c8238
1 40e2c9c7527733e64b40e22300f6d92a193840e28fb5f237be684d40e20000000000003840e265a38d65def74e40e200
1 00000000003840e29d4894497f435040e20000000000003840e288bf61600f0b5140e20000000000003840e274362f77
1 9fd25140e20000000000003840e25fadfc8d2f9a5240e20000000000003840e24924caa4bf615340e200000000000038
1 40e2349b97bb4f295440e20000000000003840e2d5d49fab7be95440e20000000000003840e2955658277b935540e22c
1 f5149b901d3840e2946871ba21115640e2ddc96807d3933840e285cd253e0b5b5640e2985d3a1679bb3940e20d4cf436
1 4c7d5640e2d5922ba7b2a83b40e20cf0832fab985640e26dcc78f2ba283e401864c1ab5361c2d91bc044081832c25b84
1 0084da2330438b6a23c082f26b4374384fe2cdccccccccccd43fc2d91bc044081832b104f26b4374ee8c98fb384fe2cd
1 ccccccccccd43f834408f53bb8f51970170000e27b14ae47e17a943f384ae2cdccccccccccd43f834408f53bb8f51970
1 170000e27b14ae47e17a943f3845e2cdccccccccccd43f834408f53bb8f51970170000e27b14ae47e17a943f3840e2cd
1 ccccccccccd43f834408f53bb8f51970170000e27b14ae47e17a943f383be2cdccccccccccd43f834408f53bb8f51970
1 170000e27b14ae47e17a943f3836e2cdccccccccccd43f834408f53bb8f51970170000e27b14ae47e17a943f3831e2cd
1 ccccccccccd43f834408f53bb8f51970170000e27b14ae47e17a943f382ce2cdccccccccccd43f834408f53bb8f51970
1 170000e27b14ae47e17a943f3827e2cdccccccccccd43f834408f53bb8f51970170000e27b14ae47e17a943f3822e2cd
1 ccccccccccd43f834408f53bb8f51970170000e27b14ae47e17a943f381de2cdccccccccccd43f834408f53bb8f51970
1 170000e27b14ae47e17a943f3818e2cdccccccccccd43f834408f53bb8f51970170000e27b14ae47e17a943f33e2cdcc
1 ccccccccd43f834408f53bb8f51970170000e27b14ae47e17a943f2ee2cdccccccccccd43f834408f53bb8f519701700
1 00e27b14ae47e17a943f29e2cdccccccccccd43f834408f53bb8f51970170000e27b14ae47e17a943f24e2cdcccccccc
1 ccd43f834408f53bb8f51970170000e27b14ae47e17a943f00e2cdccccccccccd43f834408f53bb8f5001a2024071a20
1 2407e27b14ae47e17a943fe2000000000000000065906231
