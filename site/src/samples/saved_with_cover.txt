1 f4080000befb6f4683b92231430fe1c0d29d82bbb64bdd4772756e6e696e6782ad42bbb61e2cfb313ea1680658246466
1 3731393965612d386663662d343930362d613536642d6633653063663962306337388319421270a7ee834408f53bb8f5
1 1a001bb71ae0f6af1ae0f6af6082bc52ab6901b879028badf8b2e2b452544474cc5640e2ce767c44ec604040e287fe90
1 0a68285740e2d3b8daab18944140e26fab647f0fa95740e2c1f9a16491a24240e2177cbe2e203f5840e2ed16e3e2a09b
1 4340e227938da44fdb5840e2b4edae9a918e4440e24713c16c536e5940e2695b1600ae8a4540e2211f4813e1e85940e2
1 673d2a87409f4640e263642bbeb63d5a40e2fce5e1098bd94740e2fd25af04666b5a40e23812f9f0fb3a4940e2283c53
1 ef537c5a40e2e3e9ef332eb94a40e20000000000805a40e2e113de50a2444c40e20000000000805a40e2b701797ec2d3
1 4d40e20000000000805a40e28def13ace2624f40e20000000000805a40e2b16ed76c01795040e20000000000805a40e2
1 9ce5a48391405140e20000000000805a40e2885c729a21085240e20000000000805a40e273d33fb1b1cf5240e2000000
1 0000805a40e25d4a0dc841975340e20000000000805a40e248c1daded15e5440e20000000000805a40e23438a8f56126
1 5540e20000000000805a40e21faf750cf2ed5540e20000000000805a40e20926432382b55640e20000000000805a40e2
1 f59c103a127d5740e20000000000805a40e2e013de50a2445840e20000000000805a40e2cb8aab67320c5940e2000000
1 0000805a40e2b501797ec2d35940e20000000000805a40e2a0784695529b5a40e20000000000805a40e28cef13ace262
1 5b40e20000000000805a40e27766e1c2722a5c40e20000000000805a40e261ddaed902f25c40e20000000000805a40e2
1 4d547cf092b95d40e20000000000805a40e238cb490723815e40e20000000000805a40e22342171eb3485f40e2000000
1 0000805a40e2875c729a21086040e20000000000805a40e2fd17d9a5e96b6040e20000000000805a40e273d33fb1b1cf
1 6040e20000000000805a40e2e88ea6bc79336140e2aff3b5f0e97f5a40e2cdd67a2d3f976140e20b75b490597c5a40e2
1 9df2ea879bfa6140e263c46a6c9c6e5a40e2e0e4e56ec45c6240e243ed020cf44c5a40e2d5c5d27393bc6240e271f158
1 9771125a40e25349b62535186340e279a2eda5acbc5940e26753f0a34f6b6340e2b97c0811814b5940e2a79d84cefaae
1 6340e2cff6e9d8ccbc5840e2050eb7c0fadc6340e2d9f4f2b44b135840e2e7f8d2184cf56340e2cfd4ee22ad565740e2
1 a594bd9226fe6340e251842e3c66915640e20000000000006440e2670d6125d6c95540e20000000000006440e27b9693
1 0e46025540e20000000000006440e2901fc6f7b53a5440e20000000000006440e2a5a8f8e025735340e2000000000000
1 6440e2bb312bca95ab5240e20000000000006440e2cfba5db305e45140e20000000000006440e2e443909c751c5140e2
1 0000000000006440e2f9ccc285e5545040e20000000000006440e21caceaddaa1a4f40e20000000000006440e245be4f
1 b08a8b4d40e20000000000006440e2081c31feb5074c40e219ed20212dfd6340e2938b959040a94a40e2c115217102f1
1 6340e2a84d0e7e06994940e2c7295cea48d16340e2d93a42b8c9ec4840e20573681090986340e28d36c395bb9c4840e2
1 a378a18dcb486340e2fd2e0ed27c834840e211ff273353eb6240e20000000000804840e25bcf445c6a886240e2000000
1 0000804840e2e513de50a2246240e20000000000804840e270587745dac06140e20000000000804840e2fb9c103a125d
1 6140e20000000000804840e285e1a92e4af96040e20000000000804840e20f26432382956040e20000000000804840e2
1 996adc17ba316040e20000000000804840e2485eeb18e49b5f40e20000000000804840e25de71d0254d45e40e2000000
1 0000804840e2737050ebc30c5e40e20000000000804840e288f982d433455d40e20000000000804840e29c82b5bda37d
1 5c40e20000000000804840e2b10be8a613b65b40e20000000000804840e2c7941a9083ee5a40e20000000000804840e2
1 db1d4d79f3265a40e20000000000804840e2f0a67f62635f5940e20000000000804840e20530b24bd3975840e2000000
1 0000804840e21bb9e43443d05740e20000000000804840e23042171eb3085740e20000000000804840e244cb49072341
1 5640e20000000000804840e259547cf092795540e20000000000804840e26fddaed902b25440e20000000000804840e2
1 8366e1c272ea5340e20000000000804840e298ef13ace2225340e20000000000804840e2ad784695525b5240e2000000
1 0000804840e2c301797ec2935140e20000000000804840e2d88aab6732cc5040e20000000000804840e2ed13de50a204
1 5040e20000000000804840e2033a2174247a4e40e20000000000804840e22c4c864604eb4c40e20000000000804840e2
1 555eeb18e45b4b40e20000000000804840e2807050ebc3cc4940e20000000000804840e2ab82b5bda33d4840e2000000
1 0000804840e2d5941a9083ae4640e20000000000804840e2ffa67f62631f4540e20000000000804840e229b9e4344390
1 4340e20000000000804840e253cb490723014240e2857a8fe032824840e201583eba35744040e2ab64c8cf93974840e2
1 9fa8b8f7ecf43d40e2232e4f49e6df4840e2dd5f908f51673b40e2a451a4741d834940e234cb048b7f8f3940e2bc5433
1 de9b8b4a40e2b5f5ec023c823840e2c9c7527733e64b40e22300f6d92a193840e28fb5f237be684d40e2000000000000
1 3840e265a38d65def74e40e20000000000003840e29d4894497f435040e20000000000003840e288bf61600f0b5140e2
1 0000000000003840e274362f779fd25140e20000000000003840e25fadfc8d2f9a5240e20000000000003840e24924ca
1 a4bf615340e20000000000003840e2349b97bb4f295440e20000000000003840e2d5d49fab7be95440e2000000000000
1 3840e2955658277b935540e22cf5149b901d3840e2946871ba21115640e2ddc96807d3933840e285cd253e0b5b5640e2
1 985d3a1679bb3940e20d4cf4364c7d5640e2d5922ba7b2a83b40e20cf0832fab985640e26dcc78f2ba283e401e090000
1 eb33ddde83b92231430fe1c0d29d82bbb64bdd582464663731393965612d386663662d343930362d613536642d663365
1 30636639623063373882ad42bbb61e2cfb313ea16806582464663731393965612d386663662d343930362d613536642d
1 66336530636639623063373884282d19421270a7eea10216d318f800c02d4d834408f53bb8f51a001bb71ae0f6af1ae0
1 f6af6082bc52ab6901b879028badf8b2e2b452544474cc5640e2ce767c44ec604040e287fe900a68285740e2d3b8daab
1 18944140e26fab647f0fa95740e2c1f9a16491a24240e2177cbe2e203f5840e2ed16e3e2a09b4340e227938da44fdb58
1 40e2b4edae9a918e4440e24713c16c536e5940e2695b1600ae8a4540e2211f4813e1e85940e2673d2a87409f4640e263
1 642bbeb63d5a40e2fce5e1098bd94740e2fd25af04666b5a40e23812f9f0fb3a4940e2283c53ef537c5a40e2e3e9ef33
1 2eb94a40e20000000000805a40e2e113de50a2444c40e20000000000805a40e2b701797ec2d34d40e20000000000805a
1 40e28def13ace2624f40e20000000000805a40e2b16ed76c01795040e20000000000805a40e29ce5a48391405140e200
1 00000000805a40e2885c729a21085240e20000000000805a40e273d33fb1b1cf5240e20000000000805a40e25d4a0dc8
1 41975340e20000000000805a40e248c1daded15e5440e20000000000805a40e23438a8f561265540e20000000000805a
1 40e21faf750cf2ed5540e20000000000805a40e20926432382b55640e20000000000805a40e2f59c103a127d5740e200
1 00000000805a40e2e013de50a2445840e20000000000805a40e2cb8aab67320c5940e20000000000805a40e2b501797e
1 c2d35940e20000000000805a40e2a0784695529b5a40e20000000000805a40e28cef13ace2625b40e20000000000805a
1 40e27766e1c2722a5c40e20000000000805a40e261ddaed902f25c40e20000000000805a40e24d547cf092b95d40e200
1 00000000805a40e238cb490723815e40e20000000000805a40e22342171eb3485f40e20000000000805a40e2875c729a
1 21086040e20000000000805a40e2fd17d9a5e96b6040e20000000000805a40e273d33fb1b1cf6040e20000000000805a
1 40e2e88ea6bc79336140e2aff3b5f0e97f5a40e2cdd67a2d3f976140e20b75b490597c5a40e29df2ea879bfa6140e263
1 c46a6c9c6e5a40e2e0e4e56ec45c6240e243ed020cf44c5a40e2d5c5d27393bc6240e271f1589771125a40e25349b625
1 35186340e279a2eda5acbc5940e26753f0a34f6b6340e2b97c0811814b5940e2a79d84cefaae6340e2cff6e9d8ccbc58
1 40e2050eb7c0fadc6340e2d9f4f2b44b135840e2e7f8d2184cf56340e2cfd4ee22ad565740e2a594bd9226fe6340e251
1 842e3c66915640e20000000000006440e2670d6125d6c95540e20000000000006440e27b96930e46025540e200000000
1 00006440e2901fc6f7b53a5440e20000000000006440e2a5a8f8e025735340e20000000000006440e2bb312bca95ab52
1 40e20000000000006440e2cfba5db305e45140e20000000000006440e2e443909c751c5140e20000000000006440e2f9
1 ccc285e5545040e20000000000006440e21caceaddaa1a4f40e20000000000006440e245be4fb08a8b4d40e200000000
1 00006440e2081c31feb5074c40e219ed20212dfd6340e2938b959040a94a40e2c115217102f16340e2a84d0e7e069949
1 40e2c7295cea48d16340e2d93a42b8c9ec4840e20573681090986340e28d36c395bb9c4840e2a378a18dcb486340e2fd
1 2e0ed27c834840e211ff273353eb6240e20000000000804840e25bcf445c6a886240e20000000000804840e2e513de50
1 a2246240e20000000000804840e270587745dac06140e20000000000804840e2fb9c103a125d6140e200000000008048
1 40e285e1a92e4af96040e20000000000804840e20f26432382956040e20000000000804840e2996adc17ba316040e200
1 00000000804840e2485eeb18e49b5f40e20000000000804840e25de71d0254d45e40e20000000000804840e2737050eb
1 c30c5e40e20000000000804840e288f982d433455d40e20000000000804840e29c82b5bda37d5c40e200000000008048
1 40e2b10be8a613b65b40e20000000000804840e2c7941a9083ee5a40e20000000000804840e2db1d4d79f3265a40e200
1 00000000804840e2f0a67f62635f5940e20000000000804840e20530b24bd3975840e20000000000804840e21bb9e434
1 43d05740e20000000000804840e23042171eb3085740e20000000000804840e244cb490723415640e200000000008048
1 40e259547cf092795540e20000000000804840e26fddaed902b25440e20000000000804840e28366e1c272ea5340e200
1 00000000804840e298ef13ace2225340e20000000000804840e2ad784695525b5240e20000000000804840e2c301797e
1 c2935140e20000000000804840e2d88aab6732cc5040e20000000000804840e2ed13de50a2045040e200000000008048
1 40e2033a2174247a4e40e20000000000804840e22c4c864604eb4c40e20000000000804840e2555eeb18e45b4b40e200
1 00000000804840e2807050ebc3cc4940e20000000000804840e2ab82b5bda33d4840e20000000000804840e2d5941a90
1 83ae4640e20000000000804840e2ffa67f62631f4540e20000000000804840e229b9e43443904340e200000000008048
1 40e253cb490723014240e2857a8fe032824840e201583eba35744040e2ab64c8cf93974840e29fa8b8f7ecf43d40e223
1 2e4f49e6df4840e2dd5f908f51673b40e2a451a4741d834940e234cb048b7f8f3940e2bc5433de9b8b4a40e2b5f5ec02
1 3c823840e2c9c7527733e64b40e22300f6d92a193840e28fb5f237be684d40e20000000000003840e265a38d65def74e
1 40e20000000000003840e29d4894497f435040e20000000000003840e288bf61600f0b5140e20000000000003840e274
1 362f779fd25140e20000000000003840e25fadfc8d2f9a5240e20000000000003840e24924caa4bf615340e200000000
1 00003840e2349b97bb4f295440e20000000000003840e2d5d49fab7be95440e20000000000003840e2955658277b9355
1 40e22cf5149b901d3840e2946871ba21115640e2ddc96807d3933840e285cd253e0b5b5640e2985d3a1679bb3940e20d
1 4cf4364c7d5640e2d5922ba7b2a83b40e20cf0832fab985640e26dcc78f2ba283e40576178204c616d7020576f726b73
1 686f700ac2cb8487f812282d19421270db7dbaeda7ee790054
3112 c0285b
48 c0d0f4
79 c0285b
50 c0d0f4
77 c0285b
52 c0d0f4
76 c0285b
52 c0d0f4
76 c0285b
52 c0d0f4
76 c0285b
52 c0d0f4
76 c0285b
52 c0d0f4
75 c0285b
54 c0d0f4
74 c0285b
54 c0d0f4
73 c0285b
56 c0d0f4
72 c0285b
56 c0d0f4
71 c0285b
58 c0d0f4
69 c0285b
60 c0d0f4
67 c0285b
62 c0d0f4
65 c0285b
64 c0d0f4
63 c0285b
66 c0d0f4
60 c0285b
70 c0d0f4
57 c0285b
72 c0d0f4
55 c0285b
74 c0d0f4
53 c0285b
76 c0d0f4
51 c0285b
78 c0d0f4
49 c0285b
80 c0d0f4
48 c0285b
80 c0d0f4
47 c0285b
82 c0d0f4
46 c0285b
82 c0d0f4
46 c0285b
82 c0d0f4
45 c0285b
84 c0d0f4
44 c0285b
84 c0d0f4
44 c0285b
84 c0d0f4
44 c0285b
84 c0d0f4
44 c0285b
84 c0d0f4
44 c0285b
84 c0d0f4
44 c0285b
84 c0d0f4
44 c0285b
84 c0d0f4
44 c0285b
84 c0d0f4
44 c0285b
84 c0d0f4
44 c0285b
84 c0d0f4
44 c0285b
84 c0d0f4
44 c0285b
84 c0d0f4
44 c0285b
84 c0d0f4
44 c0285b
84 c0d0f4
44 c0285b
84 c0d0f4
44 c0285b
84 c0d0f4
44 c0285b
84 c0d0f4
44 c0285b
84 c0d0f4
44 c0285b
84 c0d0f4
44 c0285b
84 c0d0f4
44 c0285b
84 c0d0f4
44 c0285b
84 c0d0f4
44 c0285b
84 c0d0f4
44 c0285b
84 c0d0f4
44 c0285b
84 c0d0f4
44 c0285b
84 c0d0f4
44 c0285b
84 c0d0f4
44 c0285b
84 c0d0f4
44 c0285b
84 c0d0f4
44 c0285b
84 c0d0f4
44 c0285b
84 c0d0f4
44 c0285b
84 c0d0f4
44 c0285b
84 c0d0f4
44 c0285b
84 c0d0f4
44 c0285b
84 c0d0f4
44 c0285b
84 c0d0f4
44 c0285b
84 c0d0f4
44 c0285b
84 c0d0f4
44 c0285b
84 c0d0f4
44 c0285b
84 c0d0f4
44 c0285b
84 c0d0f4
44 c0285b
84 c0d0f4
44 c0285b
25 c0d0f4
6 c115d182fa4116d3834408f53bb8f50019b80b19b80b00
22 c0d0f4
6 c115d182fa4116d3834408f53bb8f50019b80b19b80b01
25 c0d0f4
44 c0285b
24 c0d0f4
8 c115d182fa4116d3834408f53bb8f50019b80b19b80b00
20 c0d0f4
8 c115d182fa4116d3834408f53bb8f50019b80b19b80b01
24 c0d0f4
44 c0285b
23 c0d0f4
10 c115d182fa4116d3834408f53bb8f50019b80b19b80b00
18 c0d0f4
10 c115d182fa4116d3834408f53bb8f50019b80b19b80b01
23 c0d0f4
44 c0285b
22 c0d0f4
12 c115d182fa4116d3834408f53bb8f50019b80b19b80b00
16 c0d0f4
12 c115d182fa4116d3834408f53bb8f50019b80b19b80b01
22 c0d0f4
44 c0285b
21 c0d0f4
14 c115d182fa4116d3834408f53bb8f50019b80b19b80b00
14 c0d0f4
14 c115d182fa4116d3834408f53bb8f50019b80b19b80b01
21 c0d0f4
44 c0285b
21 c0d0f4
14 c115d182fa4116d3834408f53bb8f50019b80b19b80b00
14 c0d0f4
14 c115d182fa4116d3834408f53bb8f50019b80b19b80b01
21 c0d0f4
44 c0285b
21 c0d0f4
14 c115d182fa4116d3834408f53bb8f50019b80b19b80b00
14 c0d0f4
14 c115d182fa4116d3834408f53bb8f50019b80b19b80b01
21 c0d0f4
44 c0285b
21 c0d0f4
14 c115d182fa4116d3834408f53bb8f50019b80b19b80b00
14 c0d0f4
14 c115d182fa4116d3834408f53bb8f50019b80b19b80b01
21 c0d0f4
44 c0285b
21 c0d0f4
14 c115d182fa4116d3834408f53bb8f50019b80b19b80b00
14 c0d0f4
14 c115d182fa4116d3834408f53bb8f50019b80b19b80b01
21 c0d0f4
44 c0285b
21 c0d0f4
14 c115d182fa4116d3834408f53bb8f50019b80b19b80b00
14 c0d0f4
14 c115d182fa4116d3834408f53bb8f50019b80b19b80b01
21 c0d0f4
44 c0285b
22 c0d0f4
12 c115d182fa4116d3834408f53bb8f50019b80b19b80b00
16 c0d0f4
12 c115d182fa4116d3834408f53bb8f50019b80b19b80b01
22 c0d0f4
44 c0285b
23 c0d0f4
10 c115d182fa4116d3834408f53bb8f50019b80b19b80b00
18 c0d0f4
10 c115d182fa4116d3834408f53bb8f50019b80b19b80b01
23 c0d0f4
44 c0285b
24 c0d0f4
8 c115d182fa4116d3834408f53bb8f50019b80b19b80b00
20 c0d0f4
8 c115d182fa4116d3834408f53bb8f50019b80b19b80b01
24 c0d0f4
44 c0285b
25 c0d0f4
6 c115d182fa4116d3834408f53bb8f50019b80b19b80b00
22 c0d0f4
6 c115d182fa4116d3834408f53bb8f50019b80b19b80b01
25 c0d0f4
44 c0285b
84 c0d0f4
44 c0285b
84 c0d0f4
44 c0285b
84 c0d0f4
44 c0285b
84 c0d0f4
44 c0285b
84 c0d0f4
44 c0285b
84 c0d0f4
44 c0285b
84 c0d0f4
44 c0285b
84 c0d0f4
44 c0285b
84 c0d0f4
44 c0285b
84 c0d0f4
44 c0285b
84 c0d0f4
44 c0285b
84 c0d0f4
44 c0285b
84 c0d0f4
44 c0285b
84 c0d0f4
44 c0285b
84 c0d0f4
44 c0285b
84 c0d0f4
44 c0285b
84 c0d0f4
44 c0285b
84 c0d0f4
44 c0285b
84 c0d0f4
44 c0285b
84 c0d0f4
44 c0285b
84 c0d0f4
44 c0285b
84 c0d0f4
44 c0285b
84 c0d0f4
44 c0285b
84 c0d0f4
44 c0285b
84 c0d0f4
44 c0285b
84 c0d0f4
44 c0285b
84 c0d0f4
44 c0285b
84 c0d0f4
44 c0285b
84 c0d0f4
44 c0285b
84 c0d0f4
44 c0285b
84 c0d0f4
44 c0285b
84 c0d0f4
44 c0285b
84 c0d0f4
44 c0285b
84 c0d0f4
44 c0285b
84 c0d0f4
44 c0285b
84 c0d0f4
44 c0285b
84 c0d0f4
44 c0285b
84 c0d0f4
44 c0285b
84 c0d0f4
44 c0285b
84 c0d0f4
44 c0285b
84 c0d0f4
45 c0285b
82 c0d0f4
46 c0285b
82 c0d0f4
46 c0285b
82 c0d0f4
46 c0285b
82 c0d0f4
47 c0285b
80 c0d0f4
48 c0285b
80 c0d0f4
49 c0285b
78 c0d0f4
50 c0285b
78 c0d0f4
51 c0285b
76 c0d0f4
53 c0285b
74 c0d0f4
55 c0285b
72 c0d0f4
59 c0285b
66 c0d0f4
1055 c0285b
1 a10216d318f800c02d4d834408f53bb8f51a001bb71ac0d2a81ac0d2a86000f1190054
11951 0000000000003940
6 0000000000003e40
22 0000000000003940
6 0000000000003e40
93 0000000000003940
8 0000000000003e40
20 0000000000003940
8 0000000000003e40
91 0000000000003940
10 0000000000003e40
18 0000000000003940
10 0000000000003e40
89 0000000000003940
12 0000000000003e40
16 0000000000003940
12 0000000000003e40
87 0000000000003940
14 0000000000003e40
14 0000000000003940
14 0000000000003e40
86 0000000000003940
14 0000000000003e40
14 0000000000003940
14 0000000000003e40
86 0000000000003940
14 0000000000003e40
14 0000000000003940
14 0000000000003e40
86 0000000000003940
14 0000000000003e40
14 0000000000003940
14 0000000000003e40
86 0000000000003940
14 0000000000003e40
14 0000000000003940
14 0000000000003e40
86 0000000000003940
14 0000000000003e40
14 0000000000003940
14 0000000000003e40
87 0000000000003940
12 0000000000003e40
16 0000000000003940
12 0000000000003e40
89 0000000000003940
10 0000000000003e40
18 0000000000003940
10 0000000000003e40
91 0000000000003940
8 0000000000003e40
20 0000000000003940
8 0000000000003e40
93 0000000000003940
6 0000000000003e40
22 0000000000003940
6 0000000000003e40
7855 0000000000003940
1 82bc52ab6901b879028badf8b2e2b452544474cc5640e2ce767c44ec604040e287fe900a68285740e2d3b8daab189441
1 40e26fab647f0fa95740e2c1f9a16491a24240e2177cbe2e203f5840e2ed16e3e2a09b4340e227938da44fdb5840e2b4
1 edae9a918e4440e24713c16c536e5940e2695b1600ae8a4540e2211f4813e1e85940e2673d2a87409f4640e263642bbe
1 b63d5a40e2fce5e1098bd94740e2fd25af04666b5a40e23812f9f0fb3a4940e2283c53ef537c5a40e2e3e9ef332eb94a
1 40e20000000000805a40e2e113de50a2444c40e20000000000805a40e2b701797ec2d34d40e20000000000805a40e28d
1 ef13ace2624f40e20000000000805a40e2b16ed76c01795040e20000000000805a40e29ce5a48391405140e200000000
1 00805a40e2885c729a21085240e20000000000805a40e273d33fb1b1cf5240e20000000000805a40e25d4a0dc8419753
1 40e20000000000805a40e248c1daded15e5440e20000000000805a40e23438a8f561265540e20000000000805a40e21f
1 af750cf2ed5540e20000000000805a40e20926432382b55640e20000000000805a40e2f59c103a127d5740e200000000
1 00805a40e2e013de50a2445840e20000000000805a40e2cb8aab67320c5940e20000000000805a40e2b501797ec2d359
1 40e20000000000805a40e2a0784695529b5a40e20000000000805a40e28cef13ace2625b40e20000000000805a40e277
1 66e1c2722a5c40e20000000000805a40e261ddaed902f25c40e20000000000805a40e24d547cf092b95d40e200000000
1 00805a40e238cb490723815e40e20000000000805a40e22342171eb3485f40e20000000000805a40e2875c729a210860
1 40e20000000000805a40e2fd17d9a5e96b6040e20000000000805a40e273d33fb1b1cf6040e20000000000805a40e2e8
1 8ea6bc79336140e2aff3b5f0e97f5a40e2cdd67a2d3f976140e20b75b490597c5a40e29df2ea879bfa6140e263c46a6c
1 9c6e5a40e2e0e4e56ec45c6240e243ed020cf44c5a40e2d5c5d27393bc6240e271f1589771125a40e25349b625351863
1 40e279a2eda5acbc5940e26753f0a34f6b6340e2b97c0811814b5940e2a79d84cefaae6340e2cff6e9d8ccbc5840e205
1 0eb7c0fadc6340e2d9f4f2b44b135840e2e7f8d2184cf56340e2cfd4ee22ad565740e2a594bd9226fe6340e251842e3c
1 66915640e20000000000006440e2670d6125d6c95540e20000000000006440e27b96930e46025540e200000000000064
1 40e2901fc6f7b53a5440e20000000000006440e2a5a8f8e025735340e20000000000006440e2bb312bca95ab5240e200
1 00000000006440e2cfba5db305e45140e20000000000006440e2e443909c751c5140e20000000000006440e2f9ccc285
1 e5545040e20000000000006440e21caceaddaa1a4f40e20000000000006440e245be4fb08a8b4d40e200000000000064
1 40e2081c31feb5074c40e219ed20212dfd6340e2938b959040a94a40e2c115217102f16340e2a84d0e7e06994940e2c7
1 295cea48d16340e2d93a42b8c9ec4840e20573681090986340e28d36c395bb9c4840e2a378a18dcb486340e2fd2e0ed2
1 7c834840e211ff273353eb6240e20000000000804840e25bcf445c6a886240e20000000000804840e2e513de50a22462
1 40e20000000000804840e270587745dac06140e20000000000804840e2fb9c103a125d6140e20000000000804840e285
1 e1a92e4af96040e20000000000804840e20f26432382956040e20000000000804840e2996adc17ba316040e200000000
1 00804840e2485eeb18e49b5f40e20000000000804840e25de71d0254d45e40e20000000000804840e2737050ebc30c5e
1 40e20000000000804840e288f982d433455d40e20000000000804840e29c82b5bda37d5c40e20000000000804840e2b1
1 0be8a613b65b40e20000000000804840e2c7941a9083ee5a40e20000000000804840e2db1d4d79f3265a40e200000000
1 00804840e2f0a67f62635f5940e20000000000804840e20530b24bd3975840e20000000000804840e21bb9e43443d057
1 40e20000000000804840e23042171eb3085740e20000000000804840e244cb490723415640e20000000000804840e259
1 547cf092795540e20000000000804840e26fddaed902b25440e20000000000804840e28366e1c272ea5340e200000000
1 00804840e298ef13ace2225340e20000000000804840e2ad784695525b5240e20000000000804840e2c301797ec29351
1 40e20000000000804840e2d88aab6732cc5040e20000000000804840e2ed13de50a2045040e20000000000804840e203
1 3a2174247a4e40e20000000000804840e22c4c864604eb4c40e20000000000804840e2555eeb18e45b4b40e200000000
1 00804840e2807050ebc3cc4940e20000000000804840e2ab82b5bda33d4840e20000000000804840e2d5941a9083ae46
1 40e20000000000804840e2ffa67f62631f4540e20000000000804840e229b9e43443904340e20000000000804840e253
1 cb490723014240e2857a8fe032824840e201583eba35744040e2ab64c8cf93974840e29fa8b8f7ecf43d40e2232e4f49
1 e6df4840e2dd5f908f51673b40e2a451a4741d834940e234cb048b7f8f3940e2bc5433de9b8b4a40e2b5f5ec023c8238
1 40e2c9c7527733e64b40e22300f6d92a193840e28fb5f237be684d40e20000000000003840e265a38d65def74e40e200
1 00000000003840e29d4894497f435040e20000000000003840e288bf61600f0b5140e20000000000003840e274362f77
1 9fd25140e20000000000003840e25fadfc8d2f9a5240e20000000000003840e24924caa4bf615340e200000000000038
1 40e2349b97bb4f295440e20000000000003840e2d5d49fab7be95440e20000000000003840e2955658277b935540e22c
1 f5149b901d3840e2946871ba21115640e2ddc96807d3933840e285cd253e0b5b5640e2985d3a1679bb3940e20d4cf436
1 4c7d5640e2d5922ba7b2a83b40e20cf0832fab985640e26dcc78f2ba283e401864c1ab5362c2d91bc044081832c2d91b
1 c02d4d184ec25b840084da2330438b6a23c082f26b4374384fe2cdccccccccccd43fc2d91bc044081832b104f26b4374
1 ee8c98fb384fe2cdccccccccccd43f834408f53bb8f51970170000e27b14ae47e17a943f384ae2cdccccccccccd43f83
1 4408f53bb8f51970170000e27b14ae47e17a943f3845e2cdccccccccccd43f834408f53bb8f51970170000e27b14ae47
1 e17a943f3840e2cdccccccccccd43f834408f53bb8f51970170000e27b14ae47e17a943f383be2cdccccccccccd43f83
1 4408f53bb8f51970170000e27b14ae47e17a943f3836e2cdccccccccccd43f834408f53bb8f51970170000e27b14ae47
1 e17a943f3831e2cdccccccccccd43f834408f53bb8f51970170000e27b14ae47e17a943f382ce2cdccccccccccd43f83
1 4408f53bb8f51970170000e27b14ae47e17a943f3827e2cdccccccccccd43f834408f53bb8f51970170000e27b14ae47
1 e17a943f3822e2cdccccccccccd43f834408f53bb8f51970170000e27b14ae47e17a943f381de2cdccccccccccd43f83
1 4408f53bb8f51970170000e27b14ae47e17a943f3818e2cdccccccccccd43f834408f53bb8f51970170000e27b14ae47
1 e17a943f33e2cdccccccccccd43f834408f53bb8f51970170000e27b14ae47e17a943f2ee2cdccccccccccd43f834408
1 f53bb8f51970170000e27b14ae47e17a943f29e2cdccccccccccd43f834408f53bb8f51970170000e27b14ae47e17a94
1 3f24e2cdccccccccccd43f834408f53bb8f51970170000e27b14ae47e17a943f00e2cdccccccccccd43f834408f53bb8
1 f5001a2024071a202407e27b14ae47e17a943fe20000000000000000c25b840184da2330438b6a23c082f26b4374384f
1 e29a9999999999e53fc2d91bc02d4d184eb104f26b4374ee8c98fb384fe29a9999999999e53f834408f53bb8f50019b8
1 0b19b80be27b14ae47e17a943f384ae29a9999999999e53f834408f53bb8f50019b80b19b80be27b14ae47e17a943f38
1 45e29a9999999999e53f834408f53bb8f50019b80b19b80be27b14ae47e17a943f3840e29a9999999999e53f834408f5
1 3bb8f50019b80b19b80be27b14ae47e17a943f383be29a9999999999e53f834408f53bb8f50019b80b19b80be27b14ae
1 47e17a943f3836e29a9999999999e53f834408f53bb8f50019b80b19b80be27b14ae47e17a943f3831e29a9999999999
1 e53f834408f53bb8f50019b80b19b80be27b14ae47e17a943f382ce29a9999999999e53f834408f53bb8f50019b80b19
1 b80be27b14ae47e17a943f3827e29a9999999999e53f834408f53bb8f50019b80b19b80be27b14ae47e17a943f3822e2
1 9a9999999999e53f834408f53bb8f50019b80b19b80be27b14ae47e17a943f381de29a9999999999e53f834408f53bb8
1 f50019b80b19b80be27b14ae47e17a943f3818e29a9999999999e53f834408f53bb8f50019b80b19b80be27b14ae47e1
1 7a943f33e29a9999999999e53f834408f53bb8f50019b80b19b80be27b14ae47e17a943f2ee29a9999999999e53f8344
1 08f53bb8f50019b80b19b80be27b14ae47e17a943f29e29a9999999999e53f834408f53bb8f50019b80b19b80be27b14
1 ae47e17a943f24e29a9999999999e53f834408f53bb8f50019b80b19b80be27b14ae47e17a943f00e29a9999999999e5
1 3f834408f53bb8f5001a2024071a202407e27b14ae47e17a943fe20000000000000000b3756d3d
